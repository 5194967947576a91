    0.0135 s  start  2.443 V
    1.5270 s  end    the toy is asleep, after 0 resets

Charge, in picocoulombs
  drawn by chip               4,288,956,500
  drawn by speaker           38,329,869,000
  drawn by lamps                          0
  drawn by motor                          0
  left in capacitor           9,455,404,104
  left in battery         2,467,925,770,396
  at the start            2,520,000,000,000
