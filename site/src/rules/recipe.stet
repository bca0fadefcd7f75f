// Works out how large the mixture can be, and how many whole marks each vessel gives to it.
import json { Json }
import ./marks { Marks, down_to_mark, marks_add_up, up_to_mark }
import ./measures { Milliliters, Runoff }
import ./spare { Levels, Spare }

// The jug is itself an ingredient when a mixture has to shrink after pouring has begun.
pub type Vessel = bottle(number: Int) | jug
pub Vessel is Json

pub fn Vessel.number(self) -> Int? {
  if self is :bottle(number) { number } else { none }
}

// `runoff` is the storm water that the vessel stands for. A bottle and its spare are one source,
// and `combined` is what the two hold between them, or all that's in the jug.
pub data Source { vessel: Vessel, runoff: Runoff, combined: Milliliters, spare: Spare? = none }
  where (spare?.holds else 0) <= combined

pub Source is Json { combined as "holds" }

pub fn Source.levels(self) -> Levels {
  in_spare = @spare?.holds else 0
  Levels { bottle: @combined - in_spare, spare: in_spare }
}

pub fn Source.in_whole_marks(self, marks: Marks) -> Int { @levels().in_whole_marks(marks) }

// How much of this the log has to show. A pair may be short in whole marks, and yet be measured at
// a little more than was logged, so for a pair that's only its whole marks.
pub spec fn Source.backed_by_log(self, marks: Marks) -> Int {
  if @spare is none { @combined } else { @in_whole_marks(marks) }
}

// All that went into the jug was measured in the cylinder.
pub fn Source.suits(self, marks: Marks) -> Bool {
  @vessel is not :jug or @in_whole_marks(marks) == @combined
}

pub type Recipe {
  pub readonly sources: List<Source>,
  pub readonly pours: List<Milliliters>,
  pub readonly total: Milliliters,
  pub readonly marks: Marks = 1,
}
  claim @pours.size == @sources.size
  // The pours add up exactly to the mixture.
  claim @pours.sum(pour => pour) == @total
  // No pour exceeds what its vessel holds.
  claim every i in 0..@sources.size { @pours[i] <= @sources[i].combined }
  // The mixture and each pour fall on a mark, even if the pour is split with a spare.
  claim @total % @marks == 0 and every source in @sources { source.suits(@marks) }
  claim every i in 0..@sources.size {
    @pours[i] % @marks == 0 and @pours[i] <= @sources[i].in_whole_marks(@marks)
  }
  // After any pour, the running total is its exact share of the mixture, to the nearest mark.
  // allow(slow-guard): A crate has at most 48 bottles.
  claim every end in 0..=@sources.size {
    is_nearest(
      @pours[..end].sum(pour => pour),
      @total * runoff_of(@sources[..end]),
      runoff_of(@sources),
      @marks,
    )
  }
  // Each bottle holds its exact share, and not just the rounded one.
  // allow(slow-guard): A crate has at most 48 bottles.
  claim every source in @sources {
    source.vessel is :jug
      or @total * source.runoff <= source.in_whole_marks(@marks) * runoff_of(@sources)
  }

pub Recipe is Json

pub spec fn runoff_of(sources: [Source]) -> Int { sources.sum(source => source.runoff) }

pub spec fn is_nearest(rounded: Int, numerator: Int, denominator: Int, marks: Marks) -> Bool {
  if denominator == 0 { return rounded == 0 }
  -marks * denominator < 2 * (rounded * denominator - numerator) <= marks * denominator
}

// Each pour is less than a mark from its exact share of the mixture.
pub spec fn follows_the_flow(recipe: Recipe) -> Bool {
  whole = recipe.sources.sum(source => source.runoff)
  if whole == 0 { return recipe.total == 0 }
  every i in 0..recipe.sources.size {
    error = recipe.pours[i] * whole - recipe.total * recipe.sources[i].runoff
    -recipe.marks * whole < error < recipe.marks * whole
  }
}

// A bottle has to hold its exact share of a mixture in whole marks, since that may be rounded up.
// What's in the jug has been rounded already, so the jug only has to hold its share to the nearest
// mark.
pub spec fn Source.has_its_share(self, total: Int, whole: Int, marks: Marks) -> Bool {
  lacks = total * @runoff - @in_whole_marks(marks) * whole
  if @vessel is :jug { 2 * lacks < marks * whole } else { lacks <= 0 }
}

// The mixture is what was wanted, taken up to a mark. It's smaller only if one more mark would
// leave a vessel short.
pub spec fn shrinks_only_as_needed(recipe: Recipe, wanted: Int) -> Bool {
  (whole, marks) = (recipe.sources.sum(source => source.runoff), recipe.marks)
  if recipe.total >= wanted { return recipe.total < wanted + marks }
  whole == 0
    or any source in recipe.sources { not source.has_its_share(recipe.total + marks, whole, marks) }
}

// Mixes `wanted` milliliters, or as near to that as the sources and the marks allow.
pub fn Recipe.new(sources: [Source], wanted: Milliliters, marks: Marks) -> Recipe {
  proved require every at in 1..sources.size { sources[at].vessel is not :jug }
  proved require every source in sources { source.suits(marks) }
  claim result.sources == sources and result.marks == marks
  claim follows_the_flow(result)
  claim shrinks_only_as_needed(result, wanted)

  whole = sources.sum(source => source.runoff)
  if whole == 0 {
    return Recipe { sources, pours: List.filled(sources.size, 0), total: 0, marks }
  }

  total = largest_mixture(sources, whole, up_to_mark(wanted, marks), marks)
  Recipe { sources, pours: apportion(sources, whole, total, marks), total, marks }
}

// The most milliliters of which this source has its share, if it stands for any runoff.
fn Source.limit(self, whole: Runoff, marks: Marks) -> i128? {
  if @runoff == 0 { return none }
  rounding = if @vessel is :jug { (i128(marks) * whole - 1) / 2 } else { 0 }
  (i128(@in_whole_marks(marks)) * whole + rounding) / @runoff
}

fn largest_mixture(
  sources: [Source],
  whole: Runoff,
  wanted: Milliliters,
  marks: Marks,
) -> Milliliters {
  proved require whole > 0 and wanted % marks == 0
  claim result <= wanted and result % marks == 0
  claim every source in sources { source.has_its_share(result, whole, marks) }
  claim result == wanted
    or any source in sources { not source.has_its_share(result + marks, whole, marks) }

  var total: Milliliters = wanted
  for source in sources {
    if source.limit(whole, marks) is some(limit) and limit < total {
      total = down_to_mark(Int(limit), marks)
    }
  }

  total
}

// Rounds the running total to the nearest mark, and not each pour, so that the errors cancel.
fn apportion(
  sources: [Source],
  whole: Runoff,
  total: Milliliters,
  marks: Marks,
) -> List<Milliliters> {
  proved require whole == sources.sum(source => source.runoff) and whole > 0 and total % marks == 0
  proved require every source in sources { source.has_its_share(total, whole, marks) }
  proved require every at in 1..sources.size { sources[at].vessel is not :jug }
  claim result.size == sources.size and result.sum(pour => pour) == total
  claim every i in 0..sources.size {
    result[i] % marks == 0 and result[i] <= sources[i].in_whole_marks(marks)
  }

  claim every i in 0..sources.size {
    -marks * whole < result[i] * whole - total * sources[i].runoff < marks * whole
  }

  claim every end in 0..=sources.size {
    is_nearest(result[..end].sum(pour => pour), total * runoff_of(sources[..end]), whole, marks)
  }

  // Amounts are multiplied by `whole` here, so that they need no fractions.
  one_mark = i128(marks) * whole
  var pours = List<Milliliters>(), carry = one_mark / 2
  for at, source in sources {
    invariant 0 <= carry < one_mark
    invariant pours.size == at and every i in 0..at {
      pours[i] % marks == 0 and pours[i] <= sources[i].in_whole_marks(marks)
    }

    invariant pours.sum(pour => pour) * whole + carry
      == total * sources[..at].sum(done => done.runoff) + one_mark / 2
    invariant every end in 0..=at {
      is_nearest(pours[..end].sum(pour => pour), total * runoff_of(sources[..end]), whole, marks)
    }

    due = i128(total) * source.runoff + carry
    prove due < (source.in_whole_marks(marks) + marks) * whole
    pours.push(Int(due / one_mark) * marks)
    carry = due % one_mark
  }

  // The sum is on a mark, and is less than one mark from the total, so it's the total.
  spec poured = pours.sum(pour => pour)
  prove total - marks < poured < total + marks
  proof marks_add_up(pours, marks)
  pours
}

// The storm water that the mixture stands for.
pub fn Recipe.runoff(self) -> Runoff { @sources.sum(source => source.runoff) }

// Returns the source that would be the first to run out if the mixture grew.
pub fn Recipe.scarcest(self) -> Source? {
  whole = @sources.sum(source => source.runoff)
  @sources.filter(source => source.runoff > 0).min_by(source => source.limit(whole, @marks) else 0)
}
