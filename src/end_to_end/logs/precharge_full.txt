    0.0000 s  start  4.500 V
    2.0000 s  end    time is up, after 0 resets

Charge, in picocoulombs
  drawn by chip               5,312,028,000
  drawn by speaker           79,969,305,500
  drawn by lamps             59,993,601,500
  drawn by motor                          0
  left in capacitor         375,058,838,043
  left in battery         1,999,666,226,957
  at the start            2,520,000,000,000
