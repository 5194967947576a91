    0.0135 s  start  2.443 V
    0.2505 s  press  b
    0.5510 s  press  b
    0.8515 s  press  b
    1.1520 s  press  b
    1.2345 s  end    time is up, after 0 resets

Charge, in picocoulombs
  drawn by chip               3,397,880,000
  drawn by speaker           40,157,726,000
  drawn by lamps                          0
  drawn by motor                          0
  left in capacitor           9,062,693,738
  left in battery         2,467,381,700,262
  at the start            2,520,000,000,000
