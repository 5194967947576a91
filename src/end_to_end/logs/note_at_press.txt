    0.0135 s  start  2.443 V
    0.2500 s  press  b
    0.7545 s  end    the toy is asleep, after 0 resets

Charge, in picocoulombs
  drawn by chip               2,066,079,500
  drawn by speaker           22,248,566,500
  drawn by lamps                          0
  drawn by motor                          0
  left in capacitor           9,490,837,732
  left in battery         2,486,194,516,268
  at the start            2,520,000,000,000
