product,group,date,units
cola,drinks,2025-03-01,175
cola,drinks,2025-04-01,182
cola,drinks,2025-05-01,228
cola,drinks,2025-06-01,270
cola,drinks,2026-03-01,215
cola,drinks,2026-04-01,235
cola,drinks,2026-05-01,300
cola,drinks,2026-06-01,361
tea,drinks,2025-03-01,125
tea,drinks,2025-04-01,105
tea,drinks,2025-05-01,96
tea,drinks,2025-06-01,81
tea,drinks,2026-03-01,144
tea,drinks,2026-04-01,128
tea,drinks,2026-05-01,114
tea,drinks,2026-06-01,92
mittens,clothes,2025-03-01,286
mittens,clothes,2025-04-01,213
mittens,clothes,2025-05-01,88
mittens,clothes,2025-06-01,20
mittens,clothes,2026-03-01,299
mittens,clothes,2026-04-01,207
mittens,clothes,2026-05-01,94
mittens,clothes,2026-06-01,19
