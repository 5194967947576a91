// The chip that plays the tune. It knows nothing of seconds, and counts only its own clock's ticks.
import ./clock { StepTicks, max_ticks_per_step }
import ./rom { Rom }
import ./tune { Fade, Instruction, LampCount, Note, Pitch, Voice, Volume, max_volume }

pub const full_level = 1 << 16
pub type Level = Int where 0 <= it <= full_level

// How much of the envelope is lost at each tick, in 2^14ths.
type Loss = Int where 0 <= it <= 4

// What an instruction takes if it has no length of its own.
const fetch_ticks = max_ticks_per_step

pub type Sequencer {
  pub readonly is_asleep: Bool = false,
  pub readonly next_address: u16 = 0,
  ticks_left: Int = fetch_ticks,
  slide: Note? = none,
  envelope: Level = 0,
  fade: Loss = loss_per_tick(:slow),
  // The latest note's volume and voice, and those that the next note will begin with.
  note_volume: Volume = max_volume,
  pub readonly note_voice: Voice = :square,
  next_volume: Volume = max_volume,
  next_voice: Voice = :square,
  pub readonly pitch: Pitch = 0,
  pub readonly lamps: LampCount = 0,
  pub readonly is_motor_on: Bool = false,
}
  claim 0 < @ticks_left < 1 << 32
  claim if @slide is some(note) { @ticks_left <= note.length }
  // Sleep switches everything off.
  claim if @is_asleep {
    @envelope == 0
      and @pitch == 0
      and @note_voice == :square
      and @slide is none
      and @lamps == 0
      and not @is_motor_on
  }

// Returns the chip as a reset leaves it, about to play from the top.
pub fn Sequencer.new() -> Sequencer {
  claim result.next_address == 0 and not result.is_asleep
  claim result.loudness() == 0 and result.lamps == 0 and not result.is_motor_on

  Sequencer {}
}

// Returns the chip as a button leaves it, which is as a reset does but for the address.
pub fn Sequencer.starting_at(address: u16) -> Sequencer { Sequencer { next_address: address } }

// How hard the speaker is driven.
pub fn Sequencer.loudness(self) -> Level { Int(u32(@envelope * @note_volume) / max_volume) }

pub fn Sequencer.run(edit self, ticks: StepTicks, rom: Rom) {
  // Each tick counts toward just one instruction, and the next is read when that one's are used up.
  claim if not old @is_asleep {
    if ticks < old @ticks_left {
      @ticks_left == old @ticks_left - ticks and @next_address == old @next_address
    } else {
      read = rom.read(old @next_address)
      @ticks_left == old @ticks_left - ticks + length_of(read)
        and @next_address == if read is :jump(address) { address } else { old @next_address +% 1 }
    }
  }

  // No command makes a ringing note louder, or changes its voice.
  claim if not (old self).begins_note(ticks, rom) { @loudness() <= (old self).loudness() }
  claim if not (old self).begins_note(ticks, rom) { @is_asleep or @note_voice == old @note_voice }

  // A note begins with the volume and the voice that were last set.
  spec fetched = (old self).fetch_in(ticks, rom)
  claim if fetched is some(:note(_)) {
    @loudness() == full_level * old @next_volume / max_volume and @note_voice == old @next_voice
  }

  claim if not @is_asleep {
    @next_volume == (if fetched is some(:volume(volume)) { volume } else { old @next_volume })
      and @next_voice == if fetched is some(:voice(voice)) { voice } else { old @next_voice }
  }

  if @is_asleep or @hold(ticks) { return }

  @envelope = faded(@envelope, @fade, ticks)
  spare_ticks = ticks - @ticks_left
  instruction = rom.read(@next_address)
  @next_address +%= 1
  @execute(instruction)

  // The spare ticks count toward this instruction, so the tempo doesn't drift.
  @ticks_left -= spare_ticks
  @follow_slide()
}

// The instruction that running for this many ticks takes it to, if any.
spec fn Sequencer.fetch_in(self, ticks: StepTicks, rom: Rom) -> Instruction? {
  if @is_asleep or ticks < @ticks_left { none } else { rom.read(@next_address) }
}

pub spec fn Sequencer.begins_note(self, ticks: StepTicks, rom: Rom) -> Bool {
  @fetch_in(ticks, rom) is some(:note(_))
}

pub spec fn Sequencer.after(self, ticks: StepTicks, rom: Rom) -> Sequencer {
  opaque

  var next = self
  next.run(ticks, rom)
  next
}

// Carries on with the present instruction. If that would finish it, this does nothing and returns
// false.
pub inline fn Sequencer.hold(edit self, ticks: StepTicks) -> Bool {
  claim if not result { self == old self }
  claim if result and not @is_asleep {
    every rom: Rom { self == (old self).after(ticks, rom) }
  }

  if ticks >= @ticks_left { return false }

  @envelope = faded(@envelope, @fade, ticks)
  @ticks_left -= ticks
  @follow_slide()
  true
}

inline fn Sequencer.follow_slide(edit self) {
  if @slide is some(note) {
    @pitch = note.to + (note.from - note.to) * @ticks_left / note.length
  }
}

// A note rings on until the next note or rest, so that switching a lamp doesn't make a gap.
fn Sequencer.execute(edit self, instruction: Instruction) {
  proved require not @is_asleep

  @slide = none
  @ticks_left = length_of(instruction)
  match instruction {
    :note(note) => {
      @envelope = full_level
      (@note_volume, @note_voice) = (@next_volume, @next_voice)
      @pitch = note.from
      if note.to != note.from { @slide = note }
    }
    :rest(_) => @envelope = 0
    :voice(voice) => @next_voice = voice
    :fade(fade) => @fade = loss_per_tick(fade)
    :volume(volume) => (@note_volume, @next_volume) = (min(@note_volume, volume), volume)
    :lamps(count) => @lamps = count
    :motor(is_on) => @is_motor_on = is_on
    :jump(address) => @next_address = address
    :sleep => self = Sequencer { is_asleep: true, next_address: @next_address }
  }
}

fn length_of(instruction: Instruction) -> Int {
  match instruction {
    :note(note) => note.length
    :rest(length) => length
    :voice(_) | :fade(_) | :volume(_) | :lamps(_) | :motor(_) | :jump(_) | :sleep => fetch_ticks
  }
}

// The time constants are in ticks, so notes ring for longer as the clock slows.
inline fn faded(envelope: Level, loss: Loss, ticks: StepTicks) -> Level {
  (envelope * ((1 << 14) - loss * ticks)) >> 14
}

table loss_per_tick(fade: Fade) -> Loss {
  :off  => 0
  :slow => 1
  :fast => 4
}
