// Why a decline comes to an end. Rounding could otherwise leave the toy waiting forever, just short
// of a voltage that it's still expected to reach.
part of playback

// Until there's nothing more to hear, every step uses up some of a whole number that's never
// negative.
pub proof fn decline_comes_to_an_end(start: Model, steps: Size) {
  require steps > 0, not start.after(steps - 1).is_over()

  claim 0 <= life_in(start.after(steps).toy) < life_in(start.after(steps - 1).toy)

  step_shortens_life(start.after(steps - 1).pressed(steps - 1).toy)
}

// Running spends charge, which outweighs the other terms. Any other step is a reset, or lets charge
// seep into the ready store or flow on to the capacitor, or slows the motor.
spec fn life_in(toy: Toy) -> Int {
  battery = toy.supply.battery
  toy.supply.stored() * (1 << 32)
    + 2 * battery.charge()
    - battery.ready
    + toy.motor.speed()
    + Int(toy.is_on)
}

proof fn step_shortens_life(toy: Toy) {
  require not toy.is_dead() or toy.motor.speed() > 0

  claim 0 <= life_in(toy.stepped()) < life_in(toy)

  unfold toy.stepped()
  supply.rest_never_stalls(toy.supply)
}
