    0.0135 s  start  2.406 V
    1.0000 s  press  horn
    1.4695 s  reset  1.599 V  after 1.4560 s
    1.5000 s  press  horn, while the toy is off
    1.5550 s  press  horn, while the toy is off
    1.5550 s  start  2.403 V
    1.6010 s  reset  1.598 V  after 0.0460 s
    1.7005 s  start  2.400 V
    2.0000 s  press  horn
    2.0160 s  reset  1.590 V  after 0.3155 s
    2.1415 s  start  2.400 V
    2.5000 s  press  horn
    2.5130 s  reset  1.591 V  after 0.3715 s
    2.6590 s  start  2.400 V
    3.0000 s  press  horn
    3.0100 s  reset  1.586 V  after 0.3510 s
    3.1900 s  start  2.401 V
    3.5000 s  press  horn
    3.5080 s  reset  1.596 V  after 0.3180 s
    3.7030 s  start  2.401 V
    4.0000 s  press  horn
    4.0070 s  reset  1.596 V  after 0.3040 s
    4.2165 s  start  2.400 V
    4.5000 s  end    time is up, after 7 resets

Charge, in picocoulombs
  drawn by chip               3,080,953,500
  drawn by speaker           54,921,726,000
  drawn by lamps                          0
  drawn by motor             22,443,998,000
  left in capacitor           3,593,507,691
  left in battery            95,959,814,809
  at the start              180,000,000,000
