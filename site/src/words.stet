// How the page writes its quantities.
import ./rules/measures { Depth, Flow }

pub fn depth(value: Depth) -> Text { value.text().without_trailing_zeros().with_commas() }
pub fn flow(value: Flow) -> Text { value.text().without_trailing_zeros().with_commas() }

pub fn length(seconds: Int) -> Text {
  (hours, minutes) = (seconds / 3600, seconds / 60 % 60)
  if hours == 0 { return "{minutes} min" }
  if minutes == 0 { "{hours} h" } else { "{hours} h {minutes} min" }
}

expect depth(100) == "100" and flow(1200.5) == "1,200.5"
expect [length(600), length(7200), length(16_200)] == ["10 min", "2 h", "4 h 30 min"]
