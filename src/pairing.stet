// Matches two surveys' habitats, or lines, by name.
import ./sheet { NameKey }

// One name's position in each survey that has it.
pub data Pair { earlier: Size?, now: Size? }

// Returns today's names in their order, and then those that only the earlier survey has.
pub fn pair_up(earlier: [NameKey], now: [NameKey]) -> List<Pair> {
  in_earlier = positions_of(earlier)
  in_now = positions_of(now)
  var pairs = List.filled_by(now.size, at => Pair { earlier: in_earlier.get(now[at]), now: at })
  for at, key in earlier {
    if not in_now.has(key) { pairs.push(Pair { earlier: at, now: none }) }
  }

  pairs
}

fn positions_of(keys: [NameKey]) -> Map<NameKey, Size> {
  var positions = Map<NameKey, Size>()
  for at, key in keys { positions[key] = at }
  positions
}
