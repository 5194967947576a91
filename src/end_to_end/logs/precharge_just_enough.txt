    0.0000 s  start  2.400 V
    0.5030 s  reset  1.599 V  after 0.5030 s
    0.5035 s  end    the battery is dead, after 1 reset

Charge, in picocoulombs
  drawn by chip                 346,707,000
  drawn by speaker            9,858,744,000
  drawn by lamps              7,411,993,500
  drawn by motor                          0
  left in capacitor          35,191,400,089
  left in battery           148,791,155,411
  at the start              201,600,000,000
