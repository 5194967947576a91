// A slow and obvious model of the whole toy, for the real one to be compared with. It takes one
// step at a time and remembers nothing that it can work out. Keep its arithmetic apart from the
// real one's.
import ./battery { Condition }
import ./rom { Rom }
import ./supervisor { Thresholds }
import ./tune { Fade, Note, Voice }

pub data PlainToy {
  rom: Rom,
  thresholds: Thresholds,
  condition: Condition,
  microfarads: Int,
  ready: Int,
  reserve: Int,
  capacitor: Int,
  bills: [Int; 4] = [0; 4],
  chip: PlainChip = PlainChip {},
  is_on: Bool = false,
  voltage: Int = 0,
  rate: Int = 0,
  phase: Int = 0,
  back_emf: Int = 0,
  angle: u32 = 0,
  held_address: u16 = 0,
  held_steps: Int = 0,
}

pub fn PlainToy.new(
  take rom: Rom,
  thresholds: Thresholds,
  condition: Condition,
  microfarads: Int,
  precharge: Int,
) -> PlainToy {
  capacitor = microfarads * precharge
  left = condition.capacity * 3600 * condition.fill - capacitor
  ready = left / 4
  PlainToy { rom, thresholds, condition, microfarads, ready, reserve: left - ready, capacitor }
}

pub fn PlainToy.is_dead(self) -> Bool {
  rested = battery_voltage(@fill((@ready + @reserve) / 4))
  not @is_on and max(@capacitor / @microfarads, rested) < @thresholds.high
}

pub fn PlainToy.press(edit self, address: u16) { (@held_address, @held_steps) = (address, 200) }

pub fn PlainToy.motor_speed(self) -> Int { @back_emf / 11 }

pub fn PlainToy.gain(self) -> Int { 24_000 * @chip.loudness() * @voltage / (65_536 * 4_500_000) }

pub fn PlainToy.step(edit self) {
  @recharge()
  @voltage = @capacitor / @microfarads
  @is_on = @voltage >= if @is_on { @thresholds.low } else { @thresholds.high }
  if not @is_on {
    @rate = 0
    @chip = PlainChip {}
    @held_steps -= 1
    _ = @run_motor(0)
    return
  }

  if @held_steps > 0 { @chip = PlainChip { next_address: @held_address } }
  @held_steps = 0

  sag = min(4_500_000 - @voltage, 3_500_000)
  @rate = 49_152 - 49_152 * sag * sag / (3_500_000 * 3_500_000)
  @phase += 24 * @rate
  @chip.run(@phase / 65_536, @rom)
  @phase %= 65_536

  @draw(0, 50 + if @chip.is_asleep { 0 } else { @voltage * @rate / (49_152 * 1500) })
  @draw(1, @voltage * @chip.loudness() / (65_536 * 100))
  @draw(2, @voltage * @chip.lamps / 400)
  @draw(3, @run_motor(if @chip.is_motor_on { @voltage } else { 0 }))
}

fn PlainToy.fill(self, ready: Int) -> Int { ready / (@condition.capacity * 900) }

fn battery_voltage(fill: Int) -> Int { min(3_500_000 + fill, min(2_900_000 + 3 * fill, 28 * fill)) }

fn PlainToy.recharge(edit self) {
  seep = ((@ready + @reserve) / 4 - @ready).ceil_div(4096)
  @reserve -= seep
  @ready += seep

  empty = 1_000_000 - @fill(@ready)
  wear = (empty * empty / 1_000_000).pow(2) / 1_000_000
  milliohms = @condition.fresh_resistance * (1000 + 19 * wear / 1000)
  shortfall = max(battery_voltage(@fill(@ready)) * @microfarads - @capacitor, 0)
  flow = min((shortfall * 500).ceil_div(milliohms * @microfarads / 1000 + 500), @ready)
  @ready -= flow
  @capacitor += flow
}

fn PlainToy.draw(edit self, part: Int, microamps: Int) {
  charge = min(microamps * 500, @capacitor)
  @capacitor -= charge
  @bills[part] += charge
}

fn PlainToy.run_motor(edit self, voltage: Int) -> Int {
  @angle +%= u32(24 * @motor_speed())
  current = max(voltage - @back_emf, 0) / 24
  load = 8000 + Int(i32.wrap(@angle)).abs() * 24_000 / (1 << 31) + @back_emf / 500
  @back_emf = max(@back_emf + (current - load) / 12, 0)
  current
}

pub data PlainChip {
  is_asleep: Bool = false,
  next_address: u16 = 0,
  ticks_left: Int = 18,
  note: Note? = none,
  envelope: Int = 0,
  fade: Fade = :slow,
  next_volume: Int = 15,
  note_volume: Int = 15,
  next_voice: Voice = :square,
  note_voice: Voice = :square,
  pitch: Int = 0,
  lamps: Int = 0,
  is_motor_on: Bool = false,
}

pub fn PlainChip.loudness(self) -> Int { @envelope * @note_volume / 15 }

fn PlainChip.run(edit self, ticks: Int, rom: Rom) {
  if @is_asleep { return }

  if @fade != :off {
    @envelope -= (@envelope * ticks).ceil_div(if @fade == :slow { 16_384 } else { 4096 })
  }

  @ticks_left -= ticks
  if @ticks_left <= 0 { @fetch(rom) }
  if @note is some(note) {
    @pitch = note.to + (note.from - note.to) * @ticks_left / note.length
  }
}

fn PlainChip.fetch(edit self, rom: Rom) {
  instruction = rom.read(@next_address)
  @next_address +%= 1
  @note = none
  var length = 18
  match instruction {
    :note(note) => {
      (@note, @envelope, length) = (some(note), 65_536, note.length)
      (@note_volume, @note_voice) = (@next_volume, @next_voice)
    }
    :rest(ticks) => (@envelope, length) = (0, ticks)
    :voice(voice) => @next_voice = voice
    :fade(fade) => @fade = fade
    :volume(volume) => @next_volume = volume
    :lamps(count) => @lamps = count
    :motor(is_on) => @is_motor_on = is_on
    :jump(address) => @next_address = address
    :sleep => self = PlainChip { is_asleep: true, next_address: @next_address }
  }

  if @next_volume < @note_volume { @note_volume = @next_volume }
  @ticks_left += length
}
