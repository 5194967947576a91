    0.0135 s  start  2.443 V
    0.5250 s  end    the toy is asleep, after 0 resets

Charge, in picocoulombs
  drawn by chip               1,386,554,000
  drawn by speaker           20,724,849,000
  drawn by lamps                          0
  drawn by motor                          0
  left in capacitor           9,033,858,781
  left in battery         2,488,854,738,219
  at the start            2,520,000,000,000
