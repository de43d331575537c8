// Players, sets of them, and their standing.

pub const max_players = 8

// Players are numbered in the order that the scenario names them.
pub type Player = Int where 0 <= it < max_players

// Player 0 is the highest bit.
pub data Group { bits: u8 }

pub const nobody = Group { bits: 0 }

pub fn Group.has(self, player: Player) -> Bool { @bits & bit(player) != 0 }

pub fn Group.size(self) -> Int {
  claim result == range_list(0, max_players).count(player => @has(player))

  @bits.count_ones()
}

pub fn Group.is_within(self, whole: Group) -> Bool {
  claim result == every player: Player { whole.has(player) or not @has(player) }

  @bits & ~whole.bits == 0
}

// Returns the group of all players who pass the test.
pub fn Group.matching(is_in: pure fn(Player) -> Bool) -> Group {
  claim every player: Player { result.has(player) == is_in(player) }

  var bits: u8 = 0
  for player in 0..max_players {
    invariant every other: Player {
      Group { bits }.has(other) == (other < player and is_in(other))
    }

    if is_in(player) { bits |= bit(player) }
  }

  Group { bits }
}

// Returns the members in the order of their numbers, whatever their standing.
pub fn Group.players(self) -> List<Player> {
  claim result == range_list(0, max_players).filter(player => @has(player))

  var players = List<Player>()
  for player in 0..max_players {
    if @has(player) { players.push(player) }
  }

  players
}

// Whether this group has more than half of `whole`. Players from outside `whole` don't count.
pub fn Group.is_majority_of(self, whole: Group) -> Bool {
  claim result
    == (2 * range_list(0, max_players).count(player => @has(player) and whole.has(player))
      > whole.size())

  2 * (@bits & whole.bits).count_ones() > whole.size()
}

pub proof fn majorities_overlap(a: Group, b: Group, whole: Group) {
  require a.is_majority_of(whole), b.is_majority_of(whole)

  claim any player in 0..max_players { a.has(player) and b.has(player) }
}

// Who joined before whom. Those who joined together share a cohort, and rank by their numbers.
pub data Standing { cohorts: [Int; max_players] = [0; max_players] }

pub fn Standing.is_ahead(self, player: Player, other: Player) -> Bool {
  @cohorts[player] < @cohorts[other] or (@cohorts[player] == @cohorts[other] and player < other)
}

// Newcomers stand behind everyone else, whatever standing they once had.
pub spec fn Standing.is_ahead_with(self, newcomers: Group, player: Player, other: Player) -> Bool {
  match (newcomers.has(player), newcomers.has(other)) {
    (false, false) => @is_ahead(player, other)
    (false, true) => true
    (true, false) => false
    (true, true) => player < other
  }
}

pub fn Standing.after_joining(self, newcomers: Group) -> Standing {
  claim every a: Player, b: Player { result.is_ahead(a, b) == @is_ahead_with(newcomers, a, b) }

  last = @cohorts.max() else panic("every player has a cohort")
  var next = self
  for player in 0..max_players {
    if newcomers.has(player) { next.cohorts[player] = last + 1 }
  }

  next
}

pub fn Standing.most_senior(self, group: Group) -> Player? {
  claim match result {
    some(senior) => group.has(senior) and every other: Player {
      if group.has(other) { not @is_ahead(other, senior) }
    }
    none => every player: Player { not group.has(player) }
  }

  var senior: Player? = none
  for player in 0..max_players {
    if not group.has(player) or (senior is some(known) and @is_ahead(known, player)) { continue }
    senior = player
  }

  senior
}

// Whether this group should be chosen in preference to `other`.
pub fn Group.outranks(self, other: Group, standing: Standing) -> Bool {
  claim if @size() != other.size() { result == (@size() > other.size()) }

  // A tie goes to the group with the longest-standing player who is in only one of them.
  claim if @size() == other.size() {
    result == any player in 0..max_players {
      @has(player) and not other.has(player) and every older in 0..max_players {
        if standing.is_ahead(older, player) { @has(older) == other.has(older) }
      }
    }
  }

  if @size() != other.size() { return @size() > other.size() }
  standing.most_senior(Group { bits: @bits ^ other.bits }) is some(senior) and @has(senior)
}

pub proof fn whole_outranks_part(whole: Group, some_of: Group) {
  claim if every player: Player { whole.has(player) or not some_of.has(player) } {
    some_of == whole or whole.size() > some_of.size()
  }
}

pub proof fn is_its_players(a: Group, b: Group) {
  claim a == b or any player in 0..max_players { a.has(player) != b.has(player) }
}

pub proof fn has_somebody(group: Group) {
  claim group == nobody or any player in 0..max_players { group.has(player) }
}

pub spec fn Group.plus(self, player: Player) -> Group {
  claim every other: Player { result.has(other) == (other == player or @has(other)) }
  claim @has(player) or result.size() > @size()

  Group { bits: @bits | bit(player) }
}

fn bit(player: Player) -> u8 { u8(0x80) >> player }
