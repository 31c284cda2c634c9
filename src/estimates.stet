// The interim estimates of one trial.
//
// Trials are compared at the same *stage*, which goes by the number of estimates and not by the
// clock, so a busy machine makes no trial look slow. Each early estimate is a stage of its own, and
// later stages hold more and more, so that a simulator that prints millions takes little memory.
import ./pitch { Interval, Pitch }
import ./trials { Forecast }

// A stage is longer by one estimate for every this many that came before it.
const stage_growth = 16

// How many of the latest stages show whether a trial is still moving.
const recent_stages = 3

// The range that each tone's estimates covered.
type Span { lowest: List<Pitch>, highest: List<Pitch> }

spec fn Span.holds(self, tones: [Pitch]) -> Bool {
  @lowest.size == tones.size
    and @highest.size == tones.size
    and every i in 0..tones.size { @lowest[i] <= tones[i] <= @highest[i] }
}

fn Span.include(edit self, tones: [Pitch]) {
  require @lowest.size == tones.size, @highest.size == tones.size
  claim @holds(tones)
  claim every other: List<Pitch> {
    if (old self).holds(other) { @holds(other) }
  }

  for i, tone in tones {
    @lowest[i] = min(@lowest[i], tone)
    @highest[i] = max(@highest[i], tone)
  }
}

fn Span.farthest_from(self, tones: [Pitch]) -> Interval {
  claim every other: List<Pitch> {
    if @holds(other) { pitch.distance(other, tones) <= result }
  }

  max(pitch.distance(@lowest, tones), pitch.distance(@highest, tones))
}

pub data Estimate { tones: List<Pitch>, stage: Size }

// `heard` has every estimate so far. It's only there for the claims, and takes no memory.
pub type Estimates {
  pub readonly heard: ProofOnly<List<Estimate>> = proof_only([]),
  latest: List<Pitch> = [],
  stages: List<Span> = [],
  count: Int = 0,
  next_stage_at: Int = 0,
}
  claim every estimate in @heard {
    estimate.stage < @stages.size and @stages[estimate.stage].holds(estimate.tones)
  }

  claim @stages.is_empty()
    or (@heard.last() is some(last) and last.tones == @latest and last.stage == @stages.size - 1)

pub fn Estimates.new() -> Estimates { Estimates {} }

pub fn Estimates.add(edit self, take tones: List<Pitch>) {
  claim @heard.last() is some(added) and added.tones == old tones and @heard == old @heard + [added]

  if @count == @next_stage_at {
    @stages.push(Span { lowest: tones, highest: tones })
    @next_stage_at = @count + 1 + @count / stage_growth
  } else {
    @stages[@stages.size - 1].include(tones)
  }

  @count += 1
  @heard = proof_only(@heard + [Estimate { tones, stage: @stages.size - 1 }])
  @latest = tones
}

// Returns none until there are enough estimates to tell how fast they're moving.
pub fn Estimates.forecast(self) -> Forecast? {
  claim if result is some(forecast) {
    @heard.last() is some(last) and forecast.tones == last.tones and forecast.stage == last.stage
  }

  if @stages.size < recent_stages { return none }
  var movement: Interval = 0
  for span in @stages.last_items(recent_stages) {
    movement = max(movement, span.farthest_from(@latest))
  }

  Forecast { tones: @latest, stage: @stages.size - 1, movement }
}

// For each stage, the farthest that an estimate was from the settled tones, then or later. Counting
// the later ones keeps an estimate that swings through the answer from looking settled.
pub fn Estimates.wander(self, settled: [Pitch]) -> List<Interval> {
  claim every estimate in @heard {
    estimate.stage < result.size and every stage in 0..=estimate.stage {
      pitch.distance(estimate.tones, settled) <= result[stage]
    }
  }

  var distances = @stages.map(span => span.farthest_from(settled))
  for stage in reverse 1..distances.size {
    distances[stage - 1] = max(distances[stage - 1], distances[stage])
  }

  distances
}
