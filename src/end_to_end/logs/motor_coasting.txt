    0.0135 s  start  2.443 V
    1.2980 s  end    the toy is asleep, after 0 resets

Charge, in picocoulombs
  drawn by chip               1,364,533,500
  drawn by speaker                        0
  drawn by lamps                          0
  drawn by motor             32,142,512,000
  left in capacitor           9,794,592,691
  left in battery         2,476,698,361,809
  at the start            2,520,000,000,000
