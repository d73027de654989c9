receiver,time,tag
R1,2026-05-10 20:00:00,A69-101
R1,2026-05-10 20:02:00,A69-101
R1,2026-05-12 08:00:00,A69-102
