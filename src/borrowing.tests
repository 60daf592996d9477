import math

// `rest` has the distances in the survey's other habitats.
fn mismatch_of(own: [Metres], rest: [Metres]) -> Mismatch? {
  find_mismatch(Sums.of(own), Sums.of(own + rest))
}

fn mean(distances: [Metres]) -> F64 {
  math.sum_of(distances, distance => F64(distance)) / F64(distances.size)
}

// The rule in NOTES.md, as it's worded there.
fn plain_mismatch(own: [Metres], all: [Metres]) -> Mismatch? {
  if own.is_empty() or all.min() == all.max() { return none }

  overall = mean(all)
  s = (math.sum_of(all, distance => (F64(distance) - overall).powi(2)) / F64(all.size - 1)).sqrt()
  limit = 1.96 * s * (1.0 / F64(own.size) - 1.0 / F64(all.size)).sqrt()
  if overall - mean(own) > limit { return :nearer }
  if mean(own) - overall > limit { return :farther }
  none
}

type Millimetres = List<u8> where it.size <= 20

test "moving any nests out past the rest follows the rule" (own: Millimetres, rest: Millimetres) {
  others = rest.map(mm => Metres.units(300 + Int(mm)))
  for shift in 0..=600 by 5 {
    moved = own.map(mm => Metres.units(shift + mm))
    expect mismatch_of(moved, others) == plain_mismatch(moved, moved + others)
  }
}

test "a gap that's exactly at the limit is no mismatch" {
  // For ten nests at 43 m or at 57 m, the gap and the limit are both 5.6 m.
  rest: List<Metres> = List.filled(38, Metres(50)) + [2, 98]
  distances: List<Metres> = [42.999, 43, 57, 57.001]
  expect distances.map(distance => mismatch_of(List.filled(10, distance), rest))
    == [:nearer, none, none, :farther]
}

test "there's no mismatch with no nests, or with all at one distance" {
  expect mismatch_of([], [1, 5, 20]) is none
  expect mismatch_of(List.filled(3, Metres(0.1)), List.filled(70, Metres(0.1))) is none
}

test "a huge survey at the farthest distances doesn't overflow" {
  farthest = List.filled(100_000, nests.to_metres(nests.farthest_metres))
  expect mismatch_of(List.filled(100_000, Metres(0)), farthest) == :nearer
}
