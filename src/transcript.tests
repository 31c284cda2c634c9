fn transcript_of(output: Str) -> Transcript {
  var transcript = Transcript.new(["a", "b"])
  transcript.add_output(output)
  transcript.close()
  transcript
}

test "tones are found by name, among other words and lines" {
  output = "meshing\r\nestimate a=4 b=4\r\nfinal b=4e0 ab=9 (converged) a=2.0"
  expect transcript_of(output).finish() == Finish { tones: [120_000, 240_000], wander: [120_000] }
}

test "a line without a real frequency for every tone is only a remark" {
  line = each("final a=2", "final a=2 b=nan", "final a=2 b=inf", "final a=0 b=2", "finally a=2 b=2")
  transcript = transcript_of(line)
  expect transcript.finish() is none and transcript.last_line() == line
}

// What a line says of one tone.
type Saying = left_out | hertz(Octave) | spoiled(Spoiler)
type Octave = Int where 0 <= it <= 3

table Spoiler | text: Str {
  nan         | "nan"
  infinite    | "inf"
  too_large   | "1e999"
  zero        | "0"
  negative    | "-2"
  stars       | "*****"
  blank       | ""
}

fn word_for(name: Str, saying: Saying) -> Text {
  match saying {
    :left_out => "{name}{name}=2"
    :hertz(octave) => "{name}={1 << octave}"
    :spoiled(spoiler) => "{name}={spoiler.text}"
  }
}

data Said { is_final: Bool, a: Saying, b: Saying }

fn output_of(said: [Said]) -> Text {
  said
    .map(line => {
      kind = if line.is_final { "final" } else { "estimate" }
      "{kind} {word_for("a", line.a)} {word_for("b", line.b)}\n"
    })
    .join("")
}

test "the final tones are the simulator's last word on every tone, if that's a good one" (
  said: List<Said>,
) {
  opening = "estimate a=2 b=2\n".repeat(3)
  transcript = transcript_of(opening + output_of(said))
  last_word =
    said.last_where(line => line.is_final and line.a is not :left_out and line.b is not :left_out)
  if last_word is some(Said { a: :hertz(a), b: :hertz(b), .. }) {
    expect transcript.finish() is some(finish) and finish.tones == [120_000 * a, 120_000 * b]
    expect transcript.forecast() is none
  } else {
    without = transcript_of(opening + output_of(said.filter(line => not line.is_final)))
    expect transcript.finish() is none and transcript.forecast() == without.forecast()
  }
}

test "an estimate is never taken for the final tones" {
  estimates = "estimate a=2 b=2\n".repeat(3)
  expect transcript_of(estimates).finish() is none
  expect transcript_of(estimates).forecast() is not none
  expect transcript_of("{estimates}final a=2 b=2").forecast() is none
}

test "errors explain a failure, and don't disturb a line of output" {
  var transcript = Transcript.new(["a"])
  transcript.add_output("solving\nfinal ")
  transcript.add_errors("matrix is singular")
  transcript.add_output("a=1\n")
  transcript.close()
  expect transcript.finish() is not none and transcript.last_line() == "matrix is singular"
}
