// A spare is filled beside a numbered bottle, and the two then count as one that holds their sum.
import json { Json }
import ./crate { Crate }
import ./measures { Milliliters }

// This counts from 0, which is A.
pub type Letter = Int where 0 <= it < 6

pub data Spare { letter: Letter, holds: Milliliters }
pub Spare is Json

pub fn Spare.fits(self, crate: Crate) -> Bool { @letter < crate.spares and @holds <= crate.size }
