// A linear model of how the tones change with the thicknesses, near one plate.

// How far a trial was from that plate in each zone, how its tones differed, and how much it counts.
pub data Sample { offsets: List<F64>, changes: List<F64>, weight: F64 }

// Keeps the equations solvable when the samples say nothing about some direction, such as a zone
// that has only one allowed thickness. The slope there comes out as zero.
const ridge = 1e-9

// Fits by weighted least squares. Returns a row for each tone, with its slope in each zone.
pub fn fit(samples: [Sample], zones: Size, tones: Size) -> List<List<F64>> {
  // The normal equations, with a right-hand column for each tone.
  var rows = List.filled(zones, List.filled(zones + tones, 0.0))
  for sample in samples {
    for i, offset in sample.offsets {
      for j, other in sample.offsets { rows[i][j] += sample.weight * offset * other }
      for j, change in sample.changes { rows[i][zones + j] += sample.weight * offset * change }
    }
  }

  var trace = 0.0
  for i in 0..zones { trace += rows[i][i] }
  for i in 0..zones {
    rows[i][i] += if trace > 0.0 { ridge * trace } else { 1.0 }
  }

  eliminate(edit rows)
  List.filled_by(tones, tone => List.filled_by(zones, zone => rows[zone][zones + tone]))
}

// Gauss-Jordan elimination. The matrix is positive definite, so no rows have to be swapped.
fn eliminate(edit rows: [List<F64>]) {
  for pivot in 0..rows.size {
    divisor = rows[pivot][pivot]
    for edit value in rows[pivot] { value /= divisor }
    for row in 0..rows.size {
      if row == pivot { continue }
      factor = rows[row][pivot]
      for column in 0..rows[row].size { rows[row][column] -= factor * rows[pivot][column] }
    }
  }
}

fn rounded(slopes: [List<F64>]) -> List<List<F64>> { slopes.map(row => row.map(x => x.round())) }

test "the slopes of a plane are found" {
  samples = [(1.0, 0.5), (-2.0, 1.0), (0.3, 4.0)].map(((x, y)) => {
    Sample { offsets: [x, y], changes: [30.0 * x - 70.0 * y, 5.0 * y], weight: x * x }
  })

  expect rounded(fit(samples, 2, 2)) == [[30.0, -70.0], [0.0, 5.0]]
}

test "a zone that never varied has no slope" {
  expect rounded(fit([Sample { offsets: [2.0, 0.0], changes: [8.0], weight: 1.0 }], 2, 1))
    == [[4.0, 0.0]]
  expect rounded(fit([], 2, 1)) == [[0.0, 0.0]]
}
