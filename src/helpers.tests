// Helpers that several modules' tests share.
import ./group { Group }

pub fn group_of(players: [Int]) -> Group { Group.matching(player => players.has(player)) }
