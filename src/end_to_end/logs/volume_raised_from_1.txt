    0.0135 s  start  2.443 V
    1.0195 s  end    the toy is asleep, after 0 resets

Charge, in picocoulombs
  drawn by chip               2,999,642,000
  drawn by speaker            1,466,159,000
  drawn by lamps                          0
  drawn by motor                          0
  left in capacitor           9,809,630,283
  left in battery         2,505,724,568,717
  at the start            2,520,000,000,000
