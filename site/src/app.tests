import test_tabs { css, open_tab, role }
import ./steps { play_a_practice, pour }

with test_tabs

test "every screen fits a small phone" {
  set_time_limit(120s)
  tab = open_tab("/")
  tab.resize(340, 700)
  expect not tab.overflows_horizontally(css("html"))
  play_a_practice(tab)
  for button in ["Set up", "Sample", "Mix", "Start pouring"] {
    tab.click(button)
    expect not tab.overflows_horizontally(css("html"))
  }

  for _ in 0..12 { _ = pour(tab) }
  expect tab.is_visible("The sample is mixed") and not tab.overflows_horizontally(css("html"))
}

test "saved pours that don't add up are refused, and the page says so" {
  tab = open_tab("/")
  play_a_practice(tab)
  tab.click("Start pouring")
  saved = tab.stored(:unsent, "storm-sample") else panic("the pouring was saved")
  tab.store(:unsent, "storm-sample", saved.replace(`"total":1938`, `"total":1939`))

  // A tab that's open keeps the last state that it could read.
  expect tab.texts(css(".jug figcaption")) == ["0 mL of 1,938 mL"]
  tab.reload()
  expect tab.has_text(role(:alert), "can't be read") and not tab.is_visible("Poured")
}

test "pressing things at random breaks nothing" {
  set_time_limit(120s)
  tab = open_tab("/")
  play_a_practice(tab)
  tab.click(each("Sample", "Mix", "Start pouring"))
  tab.run_random_steps(40)
}
