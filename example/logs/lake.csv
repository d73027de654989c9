receiver,time,tag
R4,2026-05-11 00:05:00,A69-101
R4,2026-05-13 06:00:00,A69-101
R4,2026-05-13 06:30:00,A69-101
