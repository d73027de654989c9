receiver,time,tag
R2,2026-05-11 00:10:00,A69-101
