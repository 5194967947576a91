    0.0135 s  start  2.443 V
    1.0190 s  end    the toy is asleep, after 0 resets

Charge, in picocoulombs
  drawn by chip               3,007,243,000
  drawn by speaker                        0
  drawn by lamps                          0
  drawn by motor                          0
  left in capacitor           9,813,574,307
  left in battery         2,507,179,182,693
  at the start            2,520,000,000,000
