    0.0000 s  end    the battery is dead, after 0 resets

Charge, in picocoulombs
  drawn by chip                           0
  drawn by speaker                        0
  drawn by lamps                          0
  drawn by motor                          0
  left in capacitor          52,778,000,000
  left in battery           148,822,000,000
  at the start              201,600,000,000
