    0.0135 s  start  2.446 V
  131.0720 s  press  b
  131.5730 s  end    the toy is asleep, after 0 resets

Charge, in picocoulombs
  drawn by chip             365,938,511,000
  drawn by speaker        5,426,252,864,500
  drawn by lamps                          0
  drawn by motor                          0
  left in capacitor           9,822,183,127
  left in battery       534,197,986,441,373
  at the start          540,000,000,000,000
