import test_tabs { css, open_tab }

with test_tabs

test "the timetable follows the crate" {
  tab = open_tab("/")
  expect tab.has_text(css("figcaption"), "These bottles last 4 h 30 min.")
  tab.type("Bottles", "4")
  tab.type("First wait (min)", "20")
  tab.press("enter")

  // The waits are 20, 40 and 80 minutes.
  expect tab.has_text(css("figcaption"), "These bottles last 2 h 20 min.")
  expect tab.has_text(css("figcaption"), "up to 1 h 20 min.")
  expect tab.count(css("figure .mark")) == 4
  expect tab.count(css(".mark.tone-2[x1^='14.28'], .mark.tone-3[x1^='42.85']")) == 2
}

test "an impossible crate isn't saved" {
  tab = open_tab("/")
  for entry in ["0", "", "49", "2.5"] {
    tab.type("Bottles", entry)
    tab.press("enter")
  }

  tab.reload()
  expect tab.value("Bottles") == "12"
}

test "the lab's volume and up to six spares are saved, and don't affect the timetable" {
  set_time_limit(120s)
  tab = open_tab("/")
  expect tab.value("Spares") == "0" and tab.value("The lab wants (mL)") == "3000"
  tab.type("The lab wants (mL)", "1000")
  for entry in ["6", "7", "-1"] {
    tab.type("Spares", entry)
    tab.press("enter")
  }

  tab.reload()
  expect tab.value("Spares") == "6" and tab.value("The lab wants (mL)") == "1000"
  expect tab.has_text(css("figcaption"), "These bottles last 4 h 30 min.")
}
