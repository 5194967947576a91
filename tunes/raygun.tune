; A ray gun that chirps when its battery goes in, and then waits for a button.
tempo 600
voice pulse
lamps 1
play C5 G5 C6:3
sleep

button fire
  voice saw
  fade off
  lamps 3
  play C7>C5:2 C7>C5:2 C7>C5:2 C7>C3:4
  voice noise
  fade slow
  play C5>C2:10
  sleep

button siren
  voice triangle
  fade off
  motor on
label wail
  lamps 2
  play E5>B5:6
  lamps 0
  play B5>E5:6
  jump wail
