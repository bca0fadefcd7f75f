// A spare is filled beside a numbered bottle, and the two then count as one. The rules keep to
// these words for amounts:
// - `holds` is what's in one bottle or in one spare, and never in both.
// - `levels` has that for each of the two.
// - `combined` is the sum of the two.
// - `in_whole_marks` is how much of that can be measured out.
import json { Json }
import ./crate { Crate }
import ./marks { Marks, down_to_mark }
import ./measures { Milliliters }

// This counts from 0, which is A.
pub type Letter = Int where 0 <= it < 6

pub data Spare { letter: Letter, holds: Milliliters }
pub Spare is Json

pub fn Spare.fits(self, crate: Crate) -> Bool { @letter < crate.spares and @holds <= crate.size }

// So much in a numbered bottle and so much in its spare, or so much from each.
pub data Levels { bottle: Milliliters, spare: Milliliters = 0 }
pub Levels is Json

pub const empty = Levels { bottle: 0 }

pub fn Levels.combined(self) -> Int { @bottle + @spare }
pub fn Levels.fit(self, crate: Crate) -> Bool { @bottle <= crate.size and @spare <= crate.size }

// Each is measured out by itself, so each can give only its own whole marks.
pub fn Levels.in_whole_marks(self, marks: Marks) -> Int {
  claim result == (@bottle / marks + @spare / marks) * marks

  down_to_mark(@bottle, marks) + down_to_mark(@spare, marks)
}

// What a pour takes from each.
pub fn Levels.split(self, amount: Milliliters, marks: Marks) -> Levels {
  require amount <= @in_whole_marks(marks) and amount % marks == 0
  claim result.combined() == amount and result.bottle <= @bottle and result.spare <= @spare
  claim result.bottle % marks == 0 and result.spare % marks == 0

  // The spare gives nothing until the numbered bottle has less than a mark left.
  claim result.spare == 0 or @bottle - result.bottle < marks

  from_bottle = min(amount, down_to_mark(@bottle, marks))
  Levels { bottle: from_bottle, spare: amount - from_bottle }
}
