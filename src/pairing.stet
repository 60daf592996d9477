// Matches two surveys' habitats, or lines, by name.
import ./sheet { NameKey }

// One name's position in each survey that has it.
pub data Pair { earlier: Size?, now: Size? }

// Whether a position is where a key is, or is none because the key isn't there.
spec fn is_position_of(position: Size?, key: NameKey, keys: [NameKey]) -> Bool {
  at = position else return not keys.has(key)
  at < keys.size and keys[at] == key
}

// Returns today's names in their order, and then those that only the earlier survey has.
pub fn pair_up(earlier: [NameKey], now: [NameKey]) -> List<Pair> {
  claim result.size >= now.size
  claim every at, key in now {
    result[at].now == at and is_position_of(result[at].earlier, key, earlier)
  }

  spec left_over = range_list(0, earlier.size).filter(at => not now.has(earlier[at]))
  claim result.size == now.size + left_over.size
  claim every i, at in left_over {
    result[now.size + i].earlier == at and result[now.size + i].now is none
  }

  in_earlier = positions_of(earlier)
  in_now = positions_of(now)
  var pairs = List.filled_by(now.size, at => Pair { earlier: in_earlier.get(now[at]), now: at })
  for at, key in earlier {
    if not in_now.has(key) { pairs.push(Pair { earlier: at, now: none }) }
  }

  pairs
}

fn positions_of(keys: [NameKey]) -> Map<NameKey, Size> {
  claim every key: NameKey { is_position_of(result.get(key), key, keys) }

  var positions = Map<NameKey, Size>()
  for at, key in keys { positions[key] = at }
  positions
}
