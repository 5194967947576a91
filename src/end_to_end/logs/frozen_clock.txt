    0.0165 s  start  3.504 V
    0.3015 s  reset  0.498 V  after 0.2850 s
    2.0680 s  start  3.500 V
    2.2660 s  reset  0.498 V  after 0.1980 s
    4.5765 s  start  3.500 V
    4.7670 s  reset  0.498 V  after 0.1905 s
    8.1015 s  start  3.500 V
    8.2850 s  reset  0.499 V  after 0.1835 s
   14.5820 s  start  3.500 V
   14.7595 s  reset  0.499 V  after 0.1775 s
   15.0785 s  end    the battery is dead, after 5 resets

Charge, in picocoulombs
  drawn by chip                 534,773,500
  drawn by speaker           15,666,119,500
  drawn by lamps             11,815,318,000
  drawn by motor                          0
  left in capacitor             784,045,862
  left in battery             7,199,743,138
  at the start               36,000,000,000
