// Fits several signals at once, each as its own weighted sum of the same few curves.
import math

// Keeps the equations solvable when two curves are almost the same.
const ridge = 1e-9

// `weights` has a row for each signal, and `explained` is the sum of squares that they account for.
pub data Solution { weights: List<List<F64>>, explained: F64 }

pub fn solve(curves: [List<F64>], signals: [List<F64>]) -> Solution {
  lower = cholesky(curves)
  var solution = Solution { weights: [], explained: 0.0 }
  for signal in signals {
    overlaps = curves.map(curve => math.dot(curve, signal))
    weights = substitute(lower, overlaps)
    solution.explained += math.dot(weights, overlaps)
    solution.weights.push(weights)
  }

  solution
}

// What's left of a signal once the weighted curves are taken from it.
pub fn leftover(signal: [F64], curves: [List<F64>], weights: [F64]) -> List<F64> {
  List.filled_by(signal.size, i => {
    var value = signal[i]
    for which, curve in curves { value -= weights[which] * curve[i] }
    value
  })
}

// The lower triangle whose product with its own transpose holds the curves' dot products.
fn cholesky(curves: [List<F64>]) -> List<List<F64>> {
  var lower = List<List<F64>>()
  for i, curve in curves {
    var row = List<F64>()
    for j in 0..i {
      row.push((math.dot(curve, curves[j]) - math.dot(row, lower[j][..j])) / lower[j][j])
    }

    length = math.dot(curve, curve)
    row.push(max(length - math.dot(row, row), ridge * (length + 1.0)).sqrt())
    lower.push(row)
  }

  lower
}

fn substitute(lower: [List<F64>], overlaps: [F64]) -> List<F64> {
  var values = List<F64>()
  for i, row in lower {
    values.push((overlaps[i] - math.dot(row[..i], values)) / row[i])
  }

  for i in reverse 0..lower.size {
    for later in i + 1..lower.size { values[i] -= lower[later][i] * values[later] }
    values[i] /= lower[i][i]
  }

  values
}

test "the weights are those of the best line through three points" {
  curves: List<List<F64>> = [[1.0, 1.0, 1.0], [0.0, 1.0, 2.0]]
  signal: List<F64> = [0.0, 0.0, 6.0]
  solution = solve(curves, [signal])
  expect solution.weights[0][0].is_near(-1.0, 1e-9) and solution.weights[0][1].is_near(3.0, 1e-9)
  expect solution.explained.is_near(30.0, 1e-9)
  expect leftover(signal, curves, solution.weights[0]).map(it => it.round()) == [1.0, -2.0, 1.0]
}

test "a curve that's given twice still has an answer" {
  curve: List<F64> = [1.0, 2.0]
  solution = solve([curve, curve], [curve])
  expect solution.weights[0].sum().is_near(1.0, 1e-6) and solution.explained.is_near(5.0, 1e-6)
}
