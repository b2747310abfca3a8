product,group,date,units
assam,tea,2025-03-01,100
assam,tea,2025-04-01,100
assam,tea,2026-03-01,150
assam,tea,2026-04-01,150
rioja,wine,2025-03-01,100
rioja,wine,2025-04-01,100
rioja,wine,2026-03-01,150
rioja,wine,2026-04-01,150
