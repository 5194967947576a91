    0.0135 s  start  2.426 V
    2.3220 s  reset  1.599 V  after 2.3085 s
    2.4055 s  start  2.401 V
    2.6140 s  reset  1.599 V  after 0.2085 s
    2.7010 s  start  2.401 V
    2.8825 s  reset  1.599 V  after 0.1815 s
    2.9720 s  start  2.402 V
    3.0000 s  end    time is up, after 3 resets

Charge, in picocoulombs
  drawn by chip               3,228,824,000
  drawn by speaker           67,278,209,000
  drawn by lamps             50,522,530,000
  drawn by motor                          0
  left in capacitor           4,702,439,899
  left in battery           234,267,997,101
  at the start              360,000,000,000
