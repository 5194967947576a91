    0.0000 s  press  horn, while the toy is off
    0.0000 s  start  3.040 V
    0.8155 s  reset  1.599 V  after 0.8155 s
    0.9215 s  start  2.401 V
    1.8650 s  end    the toy is asleep, after 1 reset

Charge, in picocoulombs
  drawn by chip               1,656,516,000
  drawn by speaker           31,588,598,000
  drawn by lamps                          0
  drawn by motor             25,489,323,000
  left in capacitor           5,119,747,468
  left in battery           116,145,815,532
  at the start              180,000,000,000
