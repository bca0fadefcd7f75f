// Works out how large the mixture can be, and how many whole milliliters each vessel gives to it.
import json { Json }
import ./measures { Milliliters, Runoff }
import ./spare { Levels, Spare }

// The jug is itself an ingredient when a mixture has to shrink after pouring has begun.
pub type Vessel = bottle(number: Int) | jug
pub Vessel is Json

pub fn Vessel.number(self) -> Int? {
  if self is :bottle(number) { number } else { none }
}

// `runoff` is the storm water that the vessel stands for. A bottle and its spare are one source,
// and `holds` is their sum.
pub data Source { vessel: Vessel, runoff: Runoff, holds: Milliliters, spare: Spare? = none }
  where (spare?.holds else 0) <= holds

pub Source is Json

pub fn Source.levels(self) -> Levels {
  in_spare = @spare?.holds else 0
  Levels { bottle: @holds - in_spare, spare: in_spare }
}

pub type Recipe {
  pub readonly sources: List<Source>,
  pub readonly pours: List<Milliliters>,
  pub readonly total: Milliliters,
}
  claim @pours.size == @sources.size
  // The pours add up exactly to the mixture.
  claim @pours.sum(pour => pour) == @total
  // No pour exceeds what its vessel holds.
  claim every i in 0..@sources.size { @pours[i] <= @sources[i].holds }
  // After any pour, the running total is its exact share of the mixture, to the nearest milliliter.
  // allow(slow-guard): A crate has at most 48 bottles.
  claim every end in 0..=@sources.size {
    is_nearest(
      @pours[..end].sum(pour => pour),
      @total * runoff_of(@sources[..end]),
      runoff_of(@sources),
    )
  }
  // Each bottle holds its exact share, and not just the rounded one.
  // allow(slow-guard): A crate has at most 48 bottles.
  claim every source in @sources {
    source.vessel is :jug or @total * source.runoff <= source.holds * runoff_of(@sources)
  }

pub Recipe is Json

pub spec fn runoff_of(sources: [Source]) -> Int { sources.sum(source => source.runoff) }

pub spec fn is_nearest(rounded: Int, numerator: Int, denominator: Int) -> Bool {
  if denominator == 0 { return rounded == 0 }
  -denominator < 2 * (rounded * denominator - numerator) <= denominator
}

// Each pour is less than a milliliter from its exact share of the mixture.
pub spec fn follows_the_flow(recipe: Recipe) -> Bool {
  whole = recipe.sources.sum(source => source.runoff)
  if whole == 0 { return recipe.total == 0 }
  every i in 0..recipe.sources.size {
    -whole < recipe.pours[i] * whole - recipe.total * recipe.sources[i].runoff < whole
  }
}

// A bottle has to hold its exact share of a mixture. What's in the jug has been rounded already, so
// the jug only has to hold its share to the nearest milliliter.
pub spec fn Source.has_its_share(self, total: Int, whole: Int) -> Bool {
  lacks = total * @runoff - @holds * whole
  if @vessel is :jug { 2 * lacks < whole } else { lacks <= 0 }
}

// The mixture is smaller than was wanted only if one more milliliter would leave a vessel short.
pub spec fn shrinks_only_as_needed(recipe: Recipe, wanted: Int) -> Bool {
  whole = recipe.sources.sum(source => source.runoff)
  if recipe.total >= wanted { return recipe.total == wanted }
  whole == 0 or any source in recipe.sources { not source.has_its_share(recipe.total + 1, whole) }
}

// Mixes `wanted` milliliters, or as near to that as the sources allow.
pub fn Recipe.new(sources: [Source], wanted: Milliliters) -> Recipe {
  proved require every at in 1..sources.size { sources[at].vessel is not :jug }
  claim result.sources == sources
  claim follows_the_flow(result)
  claim shrinks_only_as_needed(result, wanted)

  whole = sources.sum(source => source.runoff)
  if whole == 0 {
    return Recipe { sources, pours: List.filled(sources.size, 0), total: 0 }
  }

  total = largest_mixture(sources, whole, wanted)
  Recipe { sources, pours: apportion(sources, whole, total), total }
}

// The largest mixture for which this source has its share, if it stands for any runoff.
fn Source.limit(self, whole: Runoff) -> i128? {
  if @runoff == 0 { return none }
  rounding = if @vessel is :jug { (whole - 1) / 2 } else { 0 }
  (i128(@holds) * whole + rounding) / @runoff
}

fn largest_mixture(sources: [Source], whole: Runoff, wanted: Milliliters) -> Milliliters {
  proved require whole > 0
  claim result <= wanted
  claim every source in sources { source.has_its_share(result, whole) }
  claim result == wanted or any source in sources { not source.has_its_share(result + 1, whole) }

  var total: Milliliters = wanted
  for source in sources {
    if source.limit(whole) is some(limit) and limit < total { total = Int(limit) }
  }

  total
}

// Rounds the running total to the nearest milliliter, and not each pour, so that the errors cancel.
fn apportion(sources: [Source], whole: Runoff, total: Milliliters) -> List<Milliliters> {
  proved require whole == sources.sum(source => source.runoff) and whole > 0
  proved require every source in sources { source.has_its_share(total, whole) }
  proved require every at in 1..sources.size { sources[at].vessel is not :jug }
  claim result.size == sources.size and result.sum(pour => pour) == total
  claim every i in 0..sources.size { result[i] <= sources[i].holds }
  claim every i in 0..sources.size {
    -whole < result[i] * whole - total * sources[i].runoff < whole
  }

  claim every end in 0..=sources.size {
    is_nearest(result[..end].sum(pour => pour), total * runoff_of(sources[..end]), whole)
  }

  var pours = List<Milliliters>(), carry = i128(whole / 2)
  for at, source in sources {
    invariant 0 <= carry < whole
    invariant pours.size == at and every i in 0..at { pours[i] <= sources[i].holds }
    invariant pours.sum(pour => pour) * whole + carry
      == total * sources[..at].sum(done => done.runoff) + whole / 2
    invariant every end in 0..=at {
      is_nearest(pours[..end].sum(pour => pour), total * runoff_of(sources[..end]), whole)
    }

    due = i128(total) * source.runoff + carry
    prove due < (source.holds + 1) * whole
    pours.push(Int(due / whole))
    carry = due % whole
  }

  pours
}

// The storm water that the mixture stands for.
pub fn Recipe.runoff(self) -> Runoff { @sources.sum(source => source.runoff) }

// Returns the source that would be the first to run out if the mixture grew.
pub fn Recipe.scarcest(self) -> Source? {
  whole = @sources.sum(source => source.runoff)
  @sources.filter(source => source.runoff > 0).min_by(source => source.limit(whole) else 0)
}
