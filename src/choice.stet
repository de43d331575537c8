// Chooses who stays, from a set of link reports.
import ./group { Group, Player, Standing, max_players, nobody }
import ./links { Reports }

// Every member of `group` comes from `pool`, has reported, and reports a two-way link to each of
// the others.
pub spec fn is_supported(group: Group, pool: Group, reports: Reports) -> Bool {
  every a: Player {
    if group.has(a) {
      pool.has(a) and reports.by_player[a] is some(report) and every b: Player {
        if group.has(b) and b != a { report[b] is :two_way(_) }
      }
    }
  }
}

// Returns the largest group within `pool` in which every pair connects both ways. A tie goes to the
// longer-standing players. It's empty only if nobody in the pool has reported.
pub fn best_group(pool: Group, reports: Reports, standing: Standing) -> Group {
  claim is_supported(result, pool, reports)
  claim every other: Group {
    if is_supported(other, pool, reports) { not other.outranks(result, standing) }
  }

  // Nobody is left out of a pool in which every pair connects.
  claim if is_supported(pool, pool, reports) { result == pool }

  if can_stay(pool, pool, reports) {
    prove every other: Group {
      if is_supported(other, pool, reports) { not other.outranks(pool, standing) }
    } by {
      // Any other group that could stay is a part of the pool.
      group.whole_outranks_part(pool, other)
    }

    return pool
  }

  // Eight players have only 256 subsets, so try them all. Starting from the full one means that
  // most of the rest are outranked before their links are looked at.
  var best = nobody
  for bits in reverse 0..256 {
    invariant every other: Group {
      if other.bits >= bits and is_supported(other, pool, reports) {
        not other.outranks(best, standing)
      }
    }

    candidate = Group { bits: u8(bits) }
    if not candidate.is_within(pool) { continue }
    if candidate.outranks(best, standing) and can_stay(candidate, pool, reports) {
      best = candidate
    }
  }

  best
}

pub fn can_stay(group: Group, pool: Group, reports: Reports) -> Bool {
  claim result == is_supported(group, pool, reports)

  for a in 0..max_players {
    if not group.has(a) { continue }
    if not pool.has(a) { return false }
    for b in 0..max_players {
      if group.has(b) and reports.delay(a, b) is none { return false }
    }
  }

  true
}
