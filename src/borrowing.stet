// Looks for a sign that a curve doesn't suit a habitat that borrows it.
import big { Integer }
import ./nests { Metres }

// Where a habitat's nests lie on average, next to all those that the curve was fitted to.
pub type Mismatch = nearer | farther

// Enough about some distances, in millimetres, to give their mean and standard deviation.
pub type Sums { count: Size, total: i128, squares: i128, distances: ProofOnly<List<Metres>> }
  claim @count == @distances.size
  claim @total == total_of(@distances) and @squares == squares_of(@distances)

spec fn total_of(distances: [Metres]) -> Int { distances.sum(distance => distance.units) }

spec fn squares_of(distances: [Metres]) -> Int {
  distances.sum(distance => distance.units * distance.units)
}

pub spec fn Sums.are_of(self, distances: [Metres]) -> Bool { @distances == distances }

pub fn Sums.of(distances: [Metres]) -> Sums {
  Sums {
    count: distances.size,
    total: distances.sum(distance => i128(distance.units)),
    squares: distances.sum(distance => i128(distance.units) * distance.units),
    distances: proof_only(distances),
  }
}

// n × N times the amount by which the mean of n distances is above that of all N.
spec fn gap_between(own: [Metres], all: [Metres]) -> Int {
  total_of(own) * all.size - total_of(all) * own.size
}

// N × (N − 1) times the variance of N distances.
spec fn spread_of(all: [Metres]) -> Int {
  squares_of(all) * all.size - total_of(all) * total_of(all)
}

// A mismatch is a difference of more than 1.96 × s × √(1/n − 1/N) between the mean of a habitat's n
// distances and that of all N, whose standard deviation is s. Here both sides are squared and
// cleared of fractions.
pub spec fn is_mismatch_of(mismatch: Mismatch?, own: [Metres], all: [Metres]) -> Bool {
  gap = gap_between(own, all)
  is_past_limit = gap * gap * (100 * 100) * (all.size - 1)
    > spread_of(all) * (196 * 196) * own.size * (all.size - own.size)
  match mismatch {
    none => not is_past_limit
    some(:nearer) => is_past_limit and gap < 0
    some(:farther) => is_past_limit and gap >= 0
  }
}

// It works in whole numbers, so that rounding can't make a gap where every distance is the same, or
// tip one that's just at the limit.
pub fn find_mismatch(habitat: Sums, lender: Sums) -> Mismatch? {
  claim is_mismatch_of(result, habitat.distances, lender.distances)

  // Nothing is said about nests that nobody saw.
  claim if habitat.distances.is_empty() { result is none }

  gap = Integer.from_i128(habitat.total * lender.count - lender.total * habitat.count)
  spread = Integer.from_i128(lender.squares * lender.count - lender.total * lender.total)
  prove gap.value() == gap_between(habitat.distances, lender.distances)
  prove spread.value() == spread_of(lender.distances)

  found = gap.mul(gap).mul_int(100 * 100).mul_int(lender.count - 1)
  limit = spread.mul_int(196 * 196).mul_int(habitat.count).mul_int(lender.count - habitat.count)
  if found.compare(limit) <= 0 { return none }
  if gap.compare(Integer.from_int(0)) < 0 { :nearer } else { :farther }
}
