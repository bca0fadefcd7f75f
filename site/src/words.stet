// How the page writes its quantities.
import locale
import ./rules/calls { Errand }
import ./rules/measures { Depth, Runoff, Thousandths, Units }
import ./rules/periods { Period }
import ./rules/samples { Absence }
import ./rules/spare { Letter }
import ./rules/storm { Refusal }

pub fn depth(value: Depth) -> Text { value.text().without_trailing_zeros().with_commas() }
pub fn flow(value: Thousandths) -> Text { value.text().without_trailing_zeros().with_commas() }

// A line never breaks at this space.
pub fn ml(amount: Int) -> Text { "{amount.with_commas()}\u{a0}mL" }

pub fn letter(spare: Letter) -> Text { "ABCDEF"[spare..spare + 1] }
pub fn spare_name(spare: Letter) -> Text { "Spare {letter(spare)}" }
pub fn spare_in_sentence(spare: Letter) -> Text { "spare {letter(spare)}" }

// Names a numbered bottle, or the spare that's given.
pub fn name(number: Int, spare: Letter?) -> Text {
  spare.map(it => spare_name(it)) else "Bottle {number}"
}

pub fn bottles(numbers: [Int]) -> Text {
  names = numbers.map(number => "{number}")
  if names is [only] { return "bottle {only}" }
  "bottles {names[..names.size - 1].join(", ")} and {names[names.size - 1]}"
}

// A storm can last for days, so a time has its date unless it's on the same day as `seen_from`.
pub fn time(seconds: Int, seen_from: Int) -> Text {
  moment = Moment.from_seconds(seconds)
  is_same_day = locale.local_date(moment) == locale.local_date(Moment.from_seconds(seen_from))
  if is_same_day { return locale.moment_time(moment) }
  "{locale.moment_date(moment, :month_and_day)}, {locale.moment_time(moment)}"
}

// `whole` is the storm that `span` is a part of.
pub fn period(span: Period, whole: Period) -> Text {
  "{time(span.from, whole.from)} – {time(span.to, span.from)}"
}

pub fn dated_period(whole: Period) -> Text {
  "{locale.moment_date(Moment.from_seconds(whole.from))}, {period(whole, whole)}"
}

pub const nearly_all = "over 99.9%"
pub const nearly_none = "under 0.1%"

pub fn percent(part: Int, whole: Int) -> Text {
  if whole == 0 { return "0.0%" }
  figure = (100.0 * F64(part) / F64(whole)).to_fixed(1)
  if figure == "0.0" and part > 0 { return nearly_none }
  if figure == "100.0" and part < whole { nearly_all } else { "{figure}%" }
}

pub fn volume(runoff: Runoff, units: Units) -> Text {
  amount = F64(runoff) / F64(units.runoff_per_volume)
  "{amount.to_fixed(if amount < 100.0 { 1 } else { 0 }).with_commas()} {units.volume}"
}

pub fn countdown(seconds: Int) -> Text {
  (hours, minutes, rest) = (seconds / 3600, seconds / 60 % 60, (seconds % 60).zero_pad(2))
  if hours == 0 { "{minutes}:{rest}" } else { "{hours}:{minutes.zero_pad(2)}:{rest}" }
}

pub fn length(seconds: Int) -> Text {
  (hours, minutes) = (seconds / 3600, seconds / 60 % 60)
  if hours == 0 { return "{minutes} min" }
  if minutes == 0 { "{hours} h" } else { "{hours} h {minutes} min" }
}

pub fn call(errand: Errand, is_due: Bool) -> Text {
  match errand {
    :bottle(number) => if is_due { "Fill bottle {number}" } else { "Bottle {number} is next" }
    :depth => if is_due { "Read the depth" } else { "A depth is next" }
  }
}

pub table absence(reason: Absence) -> Str {
  :lost     => "Lost"
  :left_out => "Left out"
  :used_up  => "Used up by a spilled jug"
  :dropped  => "Dropped while pouring"
}

pub const too_many_decimals = "A depth has two decimals at most."

// A field whose type has a range says only "This isn't valid", whatever message the type has. So
// the page tests these ranges itself, and refuses a number in these words.
pub const depth_range = "Enter a depth from 0 to 10,000."
pub const flow_range = "Enter a flow from 0 to 1,000,000."
pub const count_range = "Enter from 3 to 48 bottles."
pub const size_range = "Enter from 50 to 10,000\u{a0}mL for each bottle."
pub const wait_range = "Enter from 1 to 120 minutes."
pub const spares_range = "Enter from 0 to 6 spares."
pub const wanted_range = "Enter from 50 to 100,000\u{a0}mL for the lab."

pub table refusal(reason: Refusal) -> Str {
  :has_ended         => "The storm has already been ended."
  :out_of_order      => "Each reading's time has to be later than the one before it."
  :no_bottle_left    => "There are no empty bottles left."
  :not_next          => "That wasn't logged, since another tab has changed which bottle is next."
  :overfilled        => "That's more than a bottle holds."
  :crate_too_small   => "The log has more bottles than that, or fuller ones. Correct the log first."
  :would_lose_spare  => "That would lose a filled spare, or overfill one. Correct the log first."
  :would_renumber    => "That would change the numbers of the later bottles."
  :no_such_reading   => "That reading is no longer in the log."
  :changed_elsewhere => "That reading was changed in another tab. Cancel, and open it again."
  :request_lapsed    => "That spare wasn't logged, since the request had lapsed or changed."
}

expect countdown(65) == "1:05" and countdown(3725) == "1:02:05"
expect volume(90_000, :inches_gpm) == "1.5 gal" and volume(1_234_600, :feet_cfs) == "1,235 ft³"
expect bottles([2]) == "bottle 2" and bottles([1, 4, 5]) == "bottles 1, 4 and 5"
expect depth(100) == "100" and flow(1200.5) == "1,200.5"
expect [length(600), length(7200), length(16_200)] == ["10 min", "2 h", "4 h 30 min"]
