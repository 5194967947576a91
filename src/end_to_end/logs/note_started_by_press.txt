    0.0135 s  start  2.443 V
    0.2500 s  press  b
    0.7540 s  end    the toy is asleep, after 0 resets

Charge, in picocoulombs
  drawn by chip               2,064,571,500
  drawn by speaker           22,247,430,000
  drawn by lamps                          0
  drawn by motor                          0
  left in capacitor           9,490,805,410
  left in battery         2,486,197,193,090
  at the start            2,520,000,000,000
