// Works out how large the mixture can be, and how many whole milliliters each vessel gives to it.
import json { Json }
import ./measures { Milliliters, Runoff }

// The jug is itself an ingredient when a mixture has to shrink after pouring has begun.
pub type Vessel = bottle(number: Int) | jug
pub Vessel is Json

pub fn Vessel.number(self) -> Int? {
  if self is :bottle(number) { number } else { none }
}

// `runoff` is the storm water that the vessel stands for.
pub data Source { vessel: Vessel, runoff: Runoff, holds: Milliliters }
pub Source is Json

pub type Recipe {
  pub readonly sources: List<Source>,
  pub readonly pours: List<Milliliters>,
  pub readonly total: Milliliters,
}
  claim @pours.size == @sources.size
  // The pours add up exactly to the mixture.
  claim @pours.sum(pour => pour) == @total
  // No pour exceeds what its vessel holds.
  claim every i in 0..@sources.size { @pours[i] <= @sources[i].holds }

pub Recipe is Json

// Mixes `wanted` milliliters, or as near to that as the sources allow.
pub fn Recipe.new(sources: [Source], wanted: Milliliters) -> Recipe {
  spec all_runoff = sources.sum(source => source.runoff)
  claim result.sources == sources and result.total <= wanted

  // Each pour is less than a milliliter from its exact share of the mixture.
  claim all_runoff == 0 or every i in 0..sources.size {
    -all_runoff < result.pours[i] * all_runoff - result.total * sources[i].runoff < all_runoff
  }

  // The mixture shrinks only so far that one more milliliter would leave some vessel short.
  claim all_runoff == 0 or result.total == wanted or any source in sources {
    (result.total + 1) * source.runoff > source.holds * all_runoff
  }

  claim if all_runoff == 0 { result.total == 0 }

  whole = sources.sum(source => source.runoff)
  if whole == 0 {
    return Recipe { sources, pours: List.filled(sources.size, 0), total: 0 }
  }

  total = largest_mixture(sources, whole, wanted)
  Recipe { sources, pours: apportion(sources, whole, total), total }
}

// The largest mixture for which this source has its share, if it stands for any runoff.
fn Source.limit(self, whole: Runoff) -> i128? {
  if @runoff == 0 { none } else { i128(@holds) * whole / @runoff }
}

fn largest_mixture(sources: [Source], whole: Runoff, wanted: Milliliters) -> Milliliters {
  claim result <= wanted
  claim every source in sources { result * source.runoff <= source.holds * whole }
  claim result == wanted
    or any source in sources { (result + 1) * source.runoff > source.holds * whole }

  var total: Milliliters = wanted
  for source in sources {
    if source.limit(whole) is some(limit) and limit < total { total = Int(limit) }
  }

  total
}

// Rounds the running total to the nearest milliliter, and not each pour, so that the errors cancel.
fn apportion(sources: [Source], whole: Runoff, total: Milliliters) -> List<Milliliters> {
  proved require whole == sources.sum(source => source.runoff) and whole > 0
  proved require every source in sources { total * source.runoff <= source.holds * whole }
  claim result.size == sources.size and result.sum(pour => pour) == total
  claim every i in 0..sources.size { result[i] <= sources[i].holds }
  claim every i in 0..sources.size {
    -whole < result[i] * whole - total * sources[i].runoff < whole
  }

  var pours = List<Milliliters>(), carry = i128(whole / 2)
  for at, source in sources {
    invariant 0 <= carry < whole
    invariant pours.sum(pour => pour) * whole + carry
      == total * sources[..at].sum(done => done.runoff) + whole / 2

    due = i128(total) * source.runoff + carry
    pours.push(Int(due / whole))
    carry = due % whole
  }

  pours
}

// Returns the source that would be the first to run out if the mixture grew.
pub fn Recipe.scarcest(self) -> Source? {
  whole = @sources.sum(source => source.runoff)
  @sources.filter(source => source.runoff > 0).min_by(source => source.limit(whole) else 0)
}
