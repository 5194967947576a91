    0.0135 s  start  2.443 V
    1.0000 s  press  long
    1.0000 s  press  short
    1.2525 s  end    the toy is asleep, after 0 resets

Charge, in picocoulombs
  drawn by chip                 766,224,500
  drawn by speaker            8,162,904,000
  drawn by lamps                          0
  drawn by motor                          0
  left in capacitor           9,353,820,304
  left in battery         2,501,717,051,196
  at the start            2,520,000,000,000
