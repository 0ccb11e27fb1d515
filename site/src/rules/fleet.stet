// Whether a combination of chillers could have done the job, and what it would have drawn.
import ./curve { Band, Curve }
import ./lineup { Lineup, nobody }
import ./reading { Watts }

// Each chiller has a curve for when it runs, and a standby power for when it's stopped.
pub data Fleet { curves: List<Curve>, standby: List<Watts> } where curves.size == standby.size

// What's asked of the plant during one reading. Some of the chillers that are out may be isolated,
// and those don't even draw their standby power.
pub data Demand { load: Watts, band: Band, out: Lineup, isolated: Lineup = nobody }

pub type Verdict = possible(power: Int) | too_small | out(chiller: Int) | unobserved(chiller: Int)

pub fn Fleet.size(self) -> Int { @curves.size }

fn Fleet.capacity_of(self, lineup: Lineup, chiller: Int) -> Int {
  if lineup.has(chiller) { @curves[chiller].capacity } else { 0 }
}

pub fn Fleet.capacity(self, lineup: Lineup) -> Int {
  claim result == range_list(0, @curves.size).sum(chiller => @capacity_of(lineup, chiller))

  var total = 0
  for chiller in 0..@curves.size { total += @capacity_of(lineup, chiller) }
  total
}

// Chillers piped side by side share a load in proportion to their sizes.
pub fn Fleet.shares(self, lineup: Lineup, load: Watts) -> List<Watts> {
  require load <= @capacity(lineup)
  claim result.size == @curves.size and result.sum() == load
  claim every chiller, share in result { share <= @capacity_of(lineup, chiller) }

  var shares = List<Watts>(), load_left: Watts = load, capacity_left = @capacity(lineup)
  for chiller in 0..@curves.size {
    invariant shares.size == chiller and shares.sum() + load_left == load
    invariant load_left <= capacity_left
    invariant capacity_left
      == @capacity(lineup) - range_list(0, chiller).sum(done => @capacity_of(lineup, done))

    // No share so far is above its chiller's rating.
    invariant every done, share in shares { share <= @capacity_of(lineup, done) }

    capacity = @capacity_of(lineup, chiller)
    share = if load_left == 0 { 0 } else { (load_left * capacity).ceil_div(capacity_left) }
    shares.push(share)
    load_left -= share
    capacity_left -= capacity
  }

  shares
}

// The lineup is big enough, and each of its chillers is in service and was seen at its share.
pub spec fn Fleet.can_serve(self, lineup: Lineup, demand: Demand) -> Bool {
  demand.load <= @capacity(lineup) and every chiller, curve in @curves {
    if lineup.has(chiller) {
      not demand.out.has(chiller)
        and curve.power_at(@shares(lineup, demand.load)[chiller], demand.band) is not none
    }
  }
}

// What one chiller draws for its share, by its own curve, or else on standby.
pub spec fn Fleet.draw(self, lineup: Lineup, demand: Demand, chiller: Int) -> Int {
  if not lineup.has(chiller) {
    return if demand.isolated.has(chiller) { 0 } else { @standby[chiller] }
  }

  @curves[chiller].power_at(@shares(lineup, demand.load)[chiller], demand.band) else 0
}

pub fn Fleet.assess(self, lineup: Lineup, demand: Demand) -> Verdict {
  claim (result is :possible(_)) == @can_serve(lineup, demand)
  claim if result is :possible(power) { power >= 0 }
  claim if result is :possible(power) {
    power == range_list(0, @curves.size).sum(chiller => @draw(lineup, demand, chiller))
  }

  for chiller in 0..@curves.size {
    if lineup.has(chiller) and demand.out.has(chiller) { return :out(chiller) }
  }

  if demand.load > @capacity(lineup) { return :too_small }

  var power = 0
  for chiller, share in @shares(lineup, demand.load) {
    invariant power == range_list(0, chiller).sum(done => @draw(lineup, demand, done))

    if lineup.has(chiller) {
      power += @curves[chiller].power_at(share, demand.band) else return :unobserved(chiller)
    } else if not demand.isolated.has(chiller) {
      power += @standby[chiller]
    }
  }

  :possible(power)
}
