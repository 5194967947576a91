    0.0035 s  start  2.435 V
    1.0000 s  press  b
    1.0070 s  reset  1.576 V  after 1.0035 s
    1.0090 s  start  2.403 V
    1.8050 s  end    the toy is asleep, after 1 reset

Charge, in picocoulombs
  drawn by chip               1,730,292,500
  drawn by speaker           22,980,621,000
  drawn by lamps                 94,555,000
  drawn by motor                          0
  left in capacitor             130,276,637
  left in battery           731,064,254,863
  at the start              756,000,000,000
