// Reads what the tuner has reported on standard error.

pub const no_license = "failed (exit code 1: no license)"

pub fn reports_in(stderr: Str) -> List<Text> {
  stderr.lines().filter(line => line.starts_with("trial ")).map(line => "{line}")
}

// The reports, without the plates of the trials.
pub fn events_in(stderr: Str) -> List<Text> {
  stderr.lines().map(line => {
    (number, rest) = line.cut_text("  top=")
    if line.starts_with("trial ") and rest is some(more) { "{number}{more[5..]}" } else { "{line}" }
  })
}
