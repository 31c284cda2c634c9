fn estimates_of(tones: [Pitch]) -> Estimates {
  var estimates = Estimates.new()
  for tone in tones { estimates.add([tone, 0]) }
  estimates
}

test "a forecast needs three estimates, and has the movement of the last three" {
  expect estimates_of([900, 500]).forecast() is none
  expect estimates_of([900, 500, 300, 200]).forecast()
    == Forecast { tones: [200, 0], stage: 3, movement: 300 }
}

test "an estimate that swings through the answer hasn't settled" {
  expect estimates_of([900, 100, -200, 130]).wander([100, 0]) == [800, 300, 300, 30]
}

test "the wander at a forecast's stage covers its real error" (
  tones: List<Pitch>,
  repeats: u8,
  settled: Pitch,
) {
  var estimates = Estimates.new(), forecasts = List<Forecast>()
  for _ in 0..=Int(repeats) % 8 {
    for tone in tones {
      estimates.add([tone])
      if estimates.forecast() is some(forecast) { forecasts.push(forecast) }
    }
  }

  wander = estimates.wander([settled])
  expect forecasts.all(forecast => (forecast.tones[0] - settled).abs() <= wander[forecast.stage])
}

test "many estimates make few stages" {
  expect estimates_of(List.filled(100_000, 5)).wander([0, 0]).size < 200
}
