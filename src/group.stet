// Players, and sets of them.

pub const max_players = 8

// Players are numbered in the order that they joined, so player 0 is the longest-standing.
pub type Player = Int where 0 <= it < max_players

// Player 0 is the highest bit. So of two groups, the one with the greater `bits` has the
// longest-standing player who is in only one of them.
pub data Group { bits: u8 }

pub fn Group.has(self, player: Player) -> Bool { @bits & bit(player) != 0 }

pub fn Group.size(self) -> Int {
  claim result == range_list(0, max_players).count(player => @has(player))

  @bits.count_ones()
}

// Returns the group of all players who pass the test.
pub fn Group.matching(is_in: pure fn(Player) -> Bool) -> Group {
  claim every player: Player { result.has(player) == is_in(player) }

  var bits: u8 = 0
  for player in 0..max_players {
    invariant every other: Player {
      Group { bits }.has(other) == (other < player and is_in(other))
    }

    if is_in(player) { bits |= bit(player) }
  }

  Group { bits }
}

// Returns the members, with the longest-standing first.
pub fn Group.players(self) -> List<Player> {
  claim result == range_list(0, max_players).filter(player => @has(player))

  var players = List<Player>()
  for player in 0..max_players {
    if @has(player) { players.push(player) }
  }

  players
}

// Whether this group has more than half of `whole`. Players from outside `whole` don't count.
pub fn Group.is_majority_of(self, whole: Group) -> Bool {
  claim result
    == (2 * range_list(0, max_players).count(player => @has(player) and whole.has(player))
      > whole.size())

  2 * (@bits & whole.bits).count_ones() > whole.size()
}

pub proof fn majorities_overlap(a: Group, b: Group, whole: Group) {
  require a.is_majority_of(whole), b.is_majority_of(whole)

  claim any player in 0..max_players { a.has(player) and b.has(player) }
}

// Whether this group should stay in preference to `other`.
pub fn Group.outranks(self, other: Group) -> Bool {
  claim if @size() != other.size() { result == (@size() > other.size()) }

  // A tie goes to the group with the longest-standing player who is in only one of them.
  claim if @size() == other.size() {
    result == any player in 0..max_players {
      @has(player)
        and not other.has(player)
        and every older in 0..max_players { older >= player or @has(older) == other.has(older) }
    }
  }

  if @size() != other.size() { @size() > other.size() } else { @bits > other.bits }
}

pub proof fn whole_outranks_part(whole: Group, some_of: Group) {
  claim if every player: Player { whole.has(player) or not some_of.has(player) } {
    some_of == whole or whole.outranks(some_of)
  }
}

pub spec fn Group.plus(self, player: Player) -> Group {
  claim every other: Player { result.has(other) == (other == player or @has(other)) }
  claim @has(player) or result.outranks(self)

  Group { bits: @bits | bit(player) }
}

fn bit(player: Player) -> u8 { u8(0x80) >> player }
