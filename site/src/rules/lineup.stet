// A combination of chillers, which are numbered from 0 in the order of the file's columns.
import json { Json }

// There's one bit for each chiller.
pub type Lineup = distinct u8
Lineup is Json

pub const nobody = Lineup(0)
pub const everybody = Lineup(255)

pub fn Lineup.has(self, chiller: Int) -> Bool {
  0 <= chiller < 8 and (u8(self) >> chiller) & 1 == 1
}

pub fn Lineup.plus(self, chiller: Int) -> Lineup {
  require 0 <= chiller < 8
  claim every other in 0..8 { result.has(other) == (other == chiller or @has(other)) }

  Lineup(u8(self) | (u8(1) << chiller))
}

pub fn Lineup.along_with(self, others: Lineup) -> Lineup {
  claim every chiller in 0..8 {
    result.has(chiller) == (@has(chiller) or others.has(chiller))
  }

  Lineup(u8(self) | u8(others))
}

pub fn Lineup.without(self, others: Lineup) -> Lineup {
  claim every chiller in 0..8 {
    result.has(chiller) == (@has(chiller) and not others.has(chiller))
  }

  Lineup(u8(self) & ~u8(others))
}

pub fn Lineup.among(self, others: Lineup) -> Lineup {
  claim every chiller in 0..8 {
    result.has(chiller) == (@has(chiller) and others.has(chiller))
  }

  Lineup(u8(self) & u8(others))
}

pub proof fn same_members(one: Lineup, other: Lineup) {
  require every chiller in 0..8 { one.has(chiller) == other.has(chiller) }
  claim one == other
}

pub fn Lineup.size(self) -> Int { u8(self).count_ones() }

pub fn Lineup.members(self) -> List<Int> { List.filled_by(8, n => n).filter(n => @has(n)) }

pub fn lineup_of(chillers: [Int]) -> Lineup {
  var lineup = nobody
  for chiller in chillers { lineup = lineup.plus(chiller) }
  lineup
}

// Every combination of one or more.
pub fn all_lineups(chiller_count: Int) -> List<Lineup> {
  List.filled_by((1 << chiller_count) - 1, index => Lineup(u8(index + 1)))
}
