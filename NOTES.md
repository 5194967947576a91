# Notes

## Open questions
- The spec doesn't say how large "a whole battery" is. The default is tiny, so that its decline is
  short enough to listen to, and the speed target is taken to be a real 150 mAh button cell.
- "Crossed" wires are taken to be swapped, and not shorted together.

## Rules that must always hold
1. Every unit of charge that the battery began with is in the battery, in the capacitor or on the
   bill of the part that drew it.
2. Resting may bring the voltage back, but it never creates charge.
3. The toy resets when its voltage is below the lower threshold, and stays off until the higher one
   is reached.
4. Crossed wires change what is read, and never the stored tune.
5. Less voltage never makes the clock faster, and no tick is lost or invented on the way to the
   audio, so pitch and tempo droop together.
6. The recording doesn't call the battery dead while the toy could still restart.
7. A whole battery's decline renders in seconds.
