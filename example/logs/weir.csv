receiver,time,tag
R3,2026-05-11 00:02:00,A69-101
