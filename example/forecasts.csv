method,product,issued,date,units,override
smoothing,cola,2026-01-25,2026-03-01,231,
smoothing,cola,2026-02-25,2026-03-01,207,
smoothing,cola,2026-02-25,2026-04-01,237,
smoothing,cola,2026-03-25,2026-04-01,228,270
smoothing,cola,2026-03-25,2026-05-01,273,
smoothing,cola,2026-04-25,2026-05-01,283,340
smoothing,cola,2026-04-25,2026-06-01,332,
smoothing,cola,2026-05-25,2026-06-01,383,460
vendor,cola,2026-01-25,2026-03-01,260,
vendor,cola,2026-02-25,2026-03-01,236,
vendor,cola,2026-02-25,2026-04-01,280,
vendor,cola,2026-03-25,2026-04-01,212,
vendor,cola,2026-03-25,2026-05-01,263,
vendor,cola,2026-04-25,2026-05-01,312,
vendor,cola,2026-04-25,2026-06-01,415,
vendor,cola,2026-05-25,2026-06-01,402,
smoothing,tea,2026-01-25,2026-03-01,162,
smoothing,tea,2026-02-25,2026-03-01,151,
smoothing,tea,2026-02-25,2026-04-01,130,
smoothing,tea,2026-03-25,2026-04-01,124,
smoothing,tea,2026-03-25,2026-05-01,127,
smoothing,tea,2026-04-25,2026-05-01,115,
smoothing,tea,2026-04-25,2026-06-01,102,
smoothing,tea,2026-05-25,2026-06-01,96,
vendor,tea,2026-01-25,2026-03-01,145,
vendor,tea,2026-02-25,2026-03-01,140,
vendor,tea,2026-02-25,2026-04-01,136,
vendor,tea,2026-03-25,2026-04-01,125,
vendor,tea,2026-03-25,2026-05-01,89,
vendor,tea,2026-04-25,2026-05-01,107,
vendor,tea,2026-04-25,2026-06-01,110,
vendor,tea,2026-05-25,2026-06-01,79,
smoothing,mittens,2026-01-25,2026-03-01,288,300
smoothing,mittens,2026-02-25,2026-03-01,280,
smoothing,mittens,2026-02-25,2026-04-01,219,210
smoothing,mittens,2026-03-25,2026-04-01,197,
smoothing,mittens,2026-03-25,2026-05-01,88,
smoothing,mittens,2026-04-25,2026-05-01,99,
smoothing,mittens,2026-04-25,2026-06-01,18,
smoothing,mittens,2026-05-25,2026-06-01,19,
vendor,mittens,2026-01-25,2026-03-01,415,
vendor,mittens,2026-02-25,2026-03-01,242,
vendor,mittens,2026-02-25,2026-04-01,120,
vendor,mittens,2026-03-25,2026-04-01,180,
vendor,mittens,2026-03-25,2026-05-01,118,
vendor,mittens,2026-04-25,2026-05-01,99,
vendor,mittens,2026-04-25,2026-06-01,14,
vendor,mittens,2026-05-25,2026-06-01,17,
vendor,cola,2026-06-30,2026-06-01,350,
