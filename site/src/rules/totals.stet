// Running totals, so that adding up a year of readings is as quick as adding up an hour.

pub type Totals { before: List<Int> }

pub fn Totals.of(values: [Int]) -> Totals {
  claim result.before.size == values.size + 1
  claim every at, total in result.before { total == values[..at].sum() }

  var before: List<Int> = [0]
  for at, value in values { before.push(before[at] + value) }

  Totals { before }
}

pub fn Totals.between(self, from: Int, to: Int) -> Int { @before[to] - @before[from] }

pub proof fn totals_are_sums(values: [Int], from: Int, to: Int) {
  require 0 <= from <= to <= values.size
  claim Totals.of(values).between(from, to) == values[from..to].sum()
}
