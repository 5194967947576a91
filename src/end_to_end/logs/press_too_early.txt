    0.0680 s  press  long, while the toy is off
    0.1680 s  start  2.403 V
    0.1690 s  end    the toy is asleep, after 0 resets

Charge, in picocoulombs
  drawn by chip                     563,500
  drawn by speaker                        0
  drawn by lamps                          0
  drawn by motor                          0
  left in capacitor           5,297,216,809
  left in battery         2,514,702,219,691
  at the start            2,520,000,000,000
