    0.0075 s  start  2.405 V
    2.3235 s  reset  1.599 V  after 2.3160 s
    2.4070 s  start  2.400 V
    2.6130 s  reset  1.599 V  after 0.2060 s
    2.7000 s  start  2.400 V
    2.8795 s  reset  1.599 V  after 0.1795 s
    2.9690 s  start  2.400 V
    3.0000 s  end    time is up, after 3 resets

Charge, in picocoulombs
  drawn by chip               3,283,740,500
  drawn by speaker           67,919,321,500
  drawn by lamps             51,003,258,000
  drawn by motor                          0
  left in capacitor           4,640,817,351
  left in battery           233,152,862,649
  at the start              360,000,000,000
