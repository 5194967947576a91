    0.0135 s  start  2.443 V
    1.0255 s  end    the toy is asleep, after 0 resets

Charge, in picocoulombs
  drawn by chip               2,885,558,500
  drawn by speaker           20,745,380,500
  drawn by lamps                          0
  drawn by motor                          0
  left in capacitor           9,757,934,041
  left in battery         2,486,611,126,959
  at the start            2,520,000,000,000
