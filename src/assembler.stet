// Turns a tune program into instructions. README.md describes the language.
import ./notation { Tempo }
import ./tune { Fade, Instruction, LampCount, Tune, Voice, Volume, rom_size }

const default_tempo = 120

pub table Problem | message: Str {
  unknown_command | "isn't a command"
  bad_sound       | "isn't a note (C#5:0.5), a slide (C4>G5:2) or a rest (-:1)"
  bad_tempo       | "should give a tempo from 1 to 1000"
  bad_voice       | "should give square, pulse, triangle, saw or noise"
  bad_fade        | "should give off, slow or fast"
  bad_volume      | "should give a volume from 0 to 15"
  bad_lamps       | "should light from 0 to 3 lamps"
  bad_motor       | "should say on or off"
  bad_name        | "should give one name, made of letters, digits and underscores"
  no_notes        | "needs something to play"
  repeated_name   | "already names another place"
  unknown_name    | "doesn't name any place in the tune"
  too_long        | "doesn't fit, since a tune can have only 65,535 instructions"
}

pub data Mistake { line_number: Int, text: Text, problem: Problem }

Mistake is Shown {
  fn text(self) -> Text { "line {@line_number}: '{@text}' {@problem.message}" }
}

// A jump whose target may not have been seen yet.
type PendingJump { address: u16, target: Text, line_number: Int }

type Assembler {
  instructions: List<Instruction> = [],
  labels: Map<Text, u16> = Map(),
  buttons: Map<Text, u16> = Map(),
  jumps: List<PendingJump> = [],
  tempo: Tempo = default_tempo,
  line_number: Int = 0,
}

pub fn assemble(source: Str) -> Tune fails Mistake {
  var assembler = Assembler {}

  // `lines` splits at LF and CR LF, but not at a bare CR.
  for piece in source.trim_prefix("\u{FEFF}").lines() {
    for line in piece.split('\r') {
      assembler.line_number += 1
      (code, _comment) = line.cut(';')
      assembler.add_line(code.trim())
    }
  }

  assembler.finish()
}

fn Assembler.add_line(edit self, line: Str) {
  words = line.words().list()
  command = words.first() else return
  operand = line[command.size..].trim()
  match command {
    "play" => {
      if words.size == 1 { fail @mistake(line, :no_notes) }
      for word in words[1..] {
        @emit(notation.parse_sound(word, @tempo) else fail @mistake(word, :bad_sound), word)
      }
    }
    "tempo" => @tempo = parse_tempo(operand) else fail @mistake(line, :bad_tempo)
    "voice" => @emit(:voice(Voice.from_name(operand) else fail @mistake(line, :bad_voice)), line)
    "fade" => @emit(:fade(Fade.from_name(operand) else fail @mistake(line, :bad_fade)), line)
    "volume" => @emit(:volume(parse_volume(operand) else fail @mistake(line, :bad_volume)), line)
    "lamps" => @emit(:lamps(parse_lamps(operand) else fail @mistake(line, :bad_lamps)), line)
    "motor" => @emit(:motor(parse_switch(operand) else fail @mistake(line, :bad_motor)), line)
    "sleep" if operand.is_empty() => @emit(:sleep, line)
    "label" => @add_label(operand, line)
    "button" => {
      @add_label(operand, line)
      @buttons[operand] = @here()
    }
    "jump" => {
      if not is_name(operand) { fail @mistake(line, :bad_name) }
      @jumps.push(PendingJump { address: @here(), target: operand, line_number: @line_number })
      @emit(:jump(0), line)
    }
    else => fail @mistake(line, :unknown_command)
  }
}

fn Assembler.emit(edit self, instruction: Instruction, text: Str) {
  // The last address is kept for the `sleep` that may end the tune.
  if @instructions.size == rom_size - 1 { fail @mistake(text, :too_long) }
  @instructions.push(instruction)
}

fn Assembler.add_label(edit self, name: Str, line: Str) {
  if not is_name(name) { fail @mistake(line, :bad_name) }
  if @labels.has(name) { fail @mistake(name, :repeated_name) }
  @labels[name] = @here()
}

fn Assembler.finish(take self) -> Tune {
  for jump in @jumps {
    target = @labels.get(jump.target)
      else fail Mistake { line_number: jump.line_number, text: jump.target, problem: :unknown_name }
    @instructions[jump.address] = :jump(target)
  }

  // A tune that loops gets no `sleep`, which crossed wires would sooner or later stumble on.
  if @can_reach_end() { @instructions.push(:sleep) }
  Tune { instructions: @instructions, buttons: @buttons }
}

// Whether playing from the top, or from any button, leads past the last instruction.
fn Assembler.can_reach_end(self) -> Bool {
  var pending = @buttons.values() + [0], seen = Set<u16>()
  while pending.pop() is some(address) {
    if address == @here() { return true }
    if seen.has(address) { continue }

    seen.add(address)
    match @instructions[address] {
      :sleep => {}
      :jump(target) => pending.push(target)
      else => pending.push(address + 1)
    }
  }

  false
}

fn Assembler.here(self) -> u16 { u16(@instructions.size) }

fn Assembler.mistake(self, text: Str, problem: Problem) -> Mistake {
  Mistake { line_number: @line_number, text, problem }
}

fn is_name(word: Str) -> Bool {
  not word.is_empty() and word.bytes.all(byte => byte.is_letter() or byte.is_digit() or byte == '_')
}

fn parse_tempo(word: Str) -> Tempo? { Tempo.of(try word.to_int()) }
fn parse_volume(word: Str) -> Volume? { Volume.of(try word.to_int()) }
fn parse_lamps(word: Str) -> LampCount? { LampCount.of(try word.to_int()) }

table parse_switch(word: Str) -> Bool? {
  "on"  => true
  "off" => false
  else  => none
}
