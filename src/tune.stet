// What's stored in the toy's ROM: one instruction at each address.
import ./clock { max_ticks_per_step }

pub const address_wires = 16
pub const rom_size = 1 << address_wires

// The tone generator's phase goes once around in this many counts.
pub const cycle = 1 << 20

// How far the tone's phase moves at each tick of the clock.
pub type Pitch = Int where 0 <= it < cycle / 4

// Nothing is shorter than a step, so a step runs at most one instruction.
pub type Ticks = Int where max_ticks_per_step <= it < 1 << 32

pub const max_volume = 15
pub type Volume = Int where 0 <= it <= max_volume
pub type LampCount = Int where 0 <= it <= 3

pub type Voice = square | pulse | triangle | saw | noise
pub type Fade = off | slow | fast

// A note slides from one pitch to the other, which is usually the same.
pub data Note { from: Pitch, to: Pitch, length: Ticks }

pub type Instruction =
  | note(Note)
  | rest(Ticks)
  | voice(Voice)
  | fade(Fade)
  | volume(Volume)
  | lamps(LampCount)
  | motor(is_on: Bool)
  | jump(address: u16)
  | sleep

// Each button starts the chip at an address of its own.
pub data Tune { instructions: List<Instruction>, buttons: Map<Text, u16> = Map() }
  where 1 <= instructions.size <= rom_size

// The tune is repeated to fill the ROM, so every address holds something to play.
pub fn Tune.at(self, address: u16) -> Instruction {
  @instructions[Int(address) % @instructions.size]
}
