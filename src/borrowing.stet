// Looks for a sign that the whole survey's curve doesn't suit a habitat that borrows it.
import big { Integer }
import ./nests { Metres }

// Where a habitat's nests lie on average, next to the whole survey's.
pub type Mismatch = nearer | farther

// Enough about some distances, in millimetres, to give their mean and standard deviation.
pub data Sums { count: Size, total: i128, squares: i128 }

pub fn Sums.of(distances: [Metres]) -> Sums {
  Sums {
    count: distances.size,
    total: distances.sum(distance => i128(distance.units)),
    squares: distances.sum(distance => i128(distance.units) * distance.units),
  }
}

// Returns none unless the two means differ by more than 1.96 × s × √(1/n − 1/N), where the habitat
// has n of the survey's N distances, and s is the standard deviation of all N.
pub fn find_mismatch(habitat: Sums, survey: Sums) -> Mismatch? {
  gap = habitat.total * survey.count - survey.total * habitat.count  // nN × the means' difference
  spread = survey.squares * survey.count - survey.total * survey.total  // N(N − 1) × s²

  // Both sides are squared and cleared of fractions, so that rounding can't make a gap where n or s
  // is 0, or tip one that's just at the limit.
  found = Integer.from_i128(100 * gap).pow(2).mul_int(survey.count - 1)
  limit = Integer.from_i128(spread)
    .mul_int(196 * 196)
    .mul_int(habitat.count)
    .mul_int(survey.count - habitat.count)
  if found.compare(limit) <= 0 { none } else if gap < 0 { :nearer } else { :farther }
}
