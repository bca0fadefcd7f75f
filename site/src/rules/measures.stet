// The quantities that the rules work in. All are exact, so that no sum drifts.
import json { Json }

// Depths and flows stay in whichever units the technician's table uses. Shares are ratios, so
// nothing ever has to be converted.
pub type Hundredths = Decimal(2)
pub type Thousandths = Decimal(3)
pub type Depth = Hundredths where 0 <= it <= 10_000
pub type Flow = Thousandths where 0 <= it <= 1_000_000

pub type Milliliters = Int where 0 <= it <= 100_000, "Enter whole milliliters, up to 100,000."

// Seconds since the start of 1970. The limit is in the year 2242.
pub type Time = Int where 0 <= it <= 1 << 33

// An amount of storm water, as thousandths of the unit of flow, times seconds.
pub type Runoff = Int where it >= 0

// `runoff_per_volume` is the Runoff in one of the `volume` unit.
pub table Units | depth: Str | flow: Str | volume: Str | runoff_per_volume: Int {
  metric        | "cm"       | "L/s"     | "L"         | 1000
  inches_cfs    | "in"       | "cfs"     | "ft³"       | 1000
  inches_gpm    | "in"       | "gpm"     | "gal"       | 60_000
  feet_cfs      | "ft"       | "cfs"     | "ft³"       | 1000
}

pub Units is Json
