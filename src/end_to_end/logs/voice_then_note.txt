    0.0135 s  start  2.443 V
    1.0265 s  end    the toy is asleep, after 0 resets

Charge, in picocoulombs
  drawn by chip               2,880,289,500
  drawn by speaker           22,214,041,000
  drawn by lamps                          0
  drawn by motor                          0
  left in capacitor           9,702,175,525
  left in battery         2,485,203,493,975
  at the start            2,520,000,000,000
