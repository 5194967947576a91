    0.0135 s  start  2.426 V
    3.0000 s  end    time is up, after 0 resets

Charge, in picocoulombs
  drawn by chip               4,653,856,000
  drawn by speaker           66,357,531,500
  drawn by lamps             41,770,409,500
  drawn by motor                          0
  left in capacitor           3,902,075,550
  left in battery           243,316,127,450
  at the start              360,000,000,000
