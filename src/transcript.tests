fn transcript_of(output: Str) -> Transcript {
  var transcript = Transcript.new(["a", "b"])
  transcript.add_output(output)
  transcript.close()
  transcript
}

test "tones are found by name, among other words and lines" {
  output = "meshing\r\nestimate a=4 b=4\r\nfinal b=4e0 ab=9 (converged) a=2.0"
  expect transcript_of(output).finish() == Finish { tones: [120_000, 240_000], wander: [120_000] }
}

test "a line without a real frequency for every tone is only a remark" {
  line = each("final a=2", "final a=2 b=nan", "final a=2 b=inf", "final a=0 b=2", "finally a=2 b=2")
  transcript = transcript_of(line)
  expect transcript.finish() is none and transcript.last_line() == line
}

test "an estimate is never taken for the final tones" {
  estimates = "estimate a=2 b=2\n".repeat(3)
  expect transcript_of(estimates).finish() is none
  expect transcript_of(estimates).forecast() is not none
  expect transcript_of("{estimates}final a=2 b=2").forecast() is none
}

test "errors explain a failure, and don't disturb a line of output" {
  var transcript = Transcript.new(["a"])
  transcript.add_output("solving\nfinal ")
  transcript.add_errors("matrix is singular")
  transcript.add_output("a=1\n")
  transcript.close()
  expect transcript.finish() is not none and transcript.last_line() == "matrix is singular"
}
