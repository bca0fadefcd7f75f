import test_tabs { css, open_tab, role }

with test_tabs

test "the timetable follows the crate" {
  tab = open_tab("/")
  expect tab.has_text(css("figcaption"), "These bottles last 4 h 30 min.")
  tab.type("Bottles", "4")
  tab.type("First wait (min)", "20")
  tab.press("enter")

  // The waits are 20, 40 and 80 minutes.
  expect tab.has_text(css("figcaption"), "These bottles last 2 h 20 min.")
  expect tab.has_text(css("figcaption"), "up to 1 h 20 min.")
  expect tab.count(css("figure .mark")) == 4
  expect tab.count(css(".mark.tone-2[x1^='14.28'], .mark.tone-3[x1^='42.85']")) == 2
}

test "an impossible crate isn't saved" {
  tab = open_tab("/")
  for entry in ["0", "", "49", "2.5"] {
    tab.type("Bottles", entry)
    tab.press("enter")
  }

  tab.reload()
  expect tab.value("Bottles") == "12"
}

test "the lab's volume and up to six spares are saved, and don't affect the timetable" {
  tab = open_tab("/")
  expect tab.value("Spares") == "0" and tab.value("The lab wants (mL)") == "3000"
  tab.type("The lab wants (mL)", "1000")
  for entry in ["6", "7", "-1"] {
    tab.type("Spares", entry)
    tab.press("enter")
  }

  tab.reload()
  expect tab.value("Spares") == "6" and tab.value("The lab wants (mL)") == "1000"
  expect tab.has_text(css("figcaption"), "These bottles last 4 h 30 min.")
}

test "a number that's out of range is refused with its range, and both ends of that are taken" {
  tab = open_tab("/")
  for (field, low, high, refusal) in [
    ("Bottles", 3, 48, "Enter from 3 to 48 bottles."),
    ("Spares", 0, 6, "Enter from 0 to 6 spares."),
    ("Each holds (mL)", 50, 10_000, "Enter from 50 to 10,000 mL for each bottle."),
    ("First wait (min)", 1, 120, "Enter from 1 to 120 minutes."),
    ("The lab wants (mL)", 50, 100_000, "Enter from 50 to 100,000 mL for the lab."),
  ] {
    for (outside, inside, key) in [(high + 1, high, "enter"), (low - 1, low, "tab")] {
      before = tab.value(field)
      tab.type(field, "{outside}")
      tab.press(key)
      expect tab.texts(role(:alert)) == [refusal] and tab.value(field) == before
      tab.type(field, "{inside}")
      tab.press(key)
      expect tab.count(role(:alert)) == 0 and tab.value(field) == "{inside}"
    }
  }
}
