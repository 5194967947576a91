; A wind-down carousel: "Pop Goes the Weasel", around and around.
tempo 330
voice square
label top
  lamps 1
  play C5:2 C5 D5:2 D5 E5 G5 E5 C5:2 G4
  lamps 2
  motor on
  play C5:2 C5 D5:2 D5 E5:3 C5:2 G4
  play C5:2 C5 D5:2 D5 E5 G5 E5 C5:3
  lamps 3
  play A5>A6:1 -:2 D5:2 F5 E5:3 C5:2
  motor off
  lamps 0
  play -
  jump top
