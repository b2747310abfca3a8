method,product,issued,date,units
ets,assam,2026-02-10,2026-03-01,171
ets,assam,2026-02-10,2026-04-01,129
ets,rioja,2026-02-10,2026-03-01,172
ets,rioja,2026-02-10,2026-04-01,128
ml,assam,2026-02-10,2026-03-01,170
ml,assam,2026-02-10,2026-04-01,130
ml,rioja,2026-02-10,2026-03-01,170
ml,rioja,2026-02-10,2026-04-01,130
