// What one run of the simulator has said so far.
import ./estimates { Estimates }
import ./lines { Lines }
import ./pitch { Pitch }
import ./trials { Finish, Forecast }

// How much of a line is kept to explain a failure.
const max_remark_bytes = 200

pub type Transcript {
  tone_names: List<Text>,
  output: Lines = Lines.new(),
  errors: Lines = Lines.new(),
  estimates: Estimates = Estimates.new(),
  final_tones: List<Pitch>? = none,
  last_remark: Text? = none,
  last_error: Text? = none,
}

pub fn Transcript.new(take tone_names: List<Text>) -> Transcript { Transcript { tone_names } }

// What follows the first NAME=, which needn't be a frequency.
fn value_in(line: Str, name: Str) -> Str? {
  word = try line.words().first_where(each => each.starts_with("{name}="))
  word[name.size + 1..]
}

// Finds NAME=HERTZ for every one of the names. Any other words are ignored.
fn tones_in(line: Str, names: [Text]) -> List<Pitch>? {
  var tones = List<Pitch>()
  for name in names {
    value = try value_in(line, name)
    tones.push(try pitch.of_hertz(try value.to_float()))
  }

  tones
}

pub fn Transcript.add_output(edit self, bytes: [u8]) {
  @output.add(bytes, line => {
    match (line.words().first(), tones_in(line, @tone_names)) {
      (some("estimate"), some(tones)) => @estimates.add(tones)
      (some("final"), some(tones)) => @final_tones = tones
      (kind, _) => {
        // The simulation blew up, so it no longer stands by its earlier tones.
        if kind == "final" and @tone_names.all(name => value_in(line, name) is not none) {
          @final_tones = none
        }

        @last_remark = line.first_bytes(max_remark_bytes)
      }
    }
  })
}

pub fn Transcript.add_errors(edit self, bytes: [u8]) {
  @errors.add(bytes, line => @last_error = line.first_bytes(max_remark_bytes))
}

// Call this when the simulator has exited, since its last line needn't end in a newline.
pub fn Transcript.close(edit self) {
  @add_output("\n")
  @add_errors("\n")
}

// Returns none while it has final tones, since there's then nothing to gain by cutting it short.
pub fn Transcript.forecast(self) -> Forecast? {
  claim if result is not none { @final_tones is none and result == @estimates.forecast() }

  if @final_tones is none { @estimates.forecast() } else { none }
}

pub fn Transcript.finish(self) -> Finish? {
  claim (result is none) == (@final_tones is none)
  claim if result is some(finish) {
    finish.tones == @final_tones and finish.wander == @estimates.wander(finish.tones)
  }

  tones = try @final_tones
  Finish { tones, wander: @estimates.wander(tones) }
}

// The line that's likeliest to say what went wrong.
pub fn Transcript.last_line(self) -> Str { @last_error else @last_remark else "" }
