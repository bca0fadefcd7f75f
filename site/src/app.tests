import test_tabs { css, open_tab }
import ./steps { play_a_practice, pour }

with test_tabs

test "every screen fits a small phone" {
  set_time_limit(120s)
  tab = open_tab("/")
  tab.resize(340, 700)
  expect not tab.overflows_horizontally(css("html"))
  play_a_practice(tab)
  for button in ["Set up", "Sample", "Mix", "Start pouring"] {
    tab.click(button)
    expect not tab.overflows_horizontally(css("html"))
  }

  for _ in 0..12 { _ = pour(tab) }
  expect tab.is_visible("The sample is mixed") and not tab.overflows_horizontally(css("html"))
}
