receiver,receiver_time,true_time
R1,2026-05-01 00:00:00,2026-05-01 00:00:00
R1,2026-05-21 00:00:00,2026-05-21 00:00:00
R2,2026-05-01 00:00:00,2026-05-01 00:00:00
R2,2026-05-21 00:20:00,2026-05-21 00:00:00
R3,2026-05-01 00:00:00,2026-05-01 00:00:00
R3,2026-05-20 23:40:00,2026-05-21 00:00:00
R4,2026-05-01 00:00:00,2026-05-01 00:00:00
R4,2026-05-21 00:00:00,2026-05-21 00:00:00
