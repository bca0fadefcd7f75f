import test_tabs { css, open_tab, role, wait }
import ../steps { answer, at_the_outlet, column, paste_table, play_a_practice, read }

with test_tabs

test "a practice has its own clock and table, and leaves no trace" {
  set_time_limit(120s)
  tab = at_the_outlet()
  tab.click("Set up")
  tab.click("Try a practice storm")
  expect read(tab, ".gauge") == ["4 cm"]
  answer(tab, "4")
  tab.double_click("Next call")
  expect read(tab, ".gauge") == ["10 cm"] and read(tab, ".call h2") == ["Fill bottle 2"]
  tab.click("Play the rest")
  tab.click("Leave practice")
  tab.click("Leave it")
  wait(2s)
  expect column(tab, ".rating", 1) == ["0 cm", "50 cm"]
  tab.click("Go to sampling")
  answer(tab, "5")
  expect column(tab, ".log", 1) == ["9:00 AM"]
  tab.click("Set up")
  expect not tab.is_visible("Try a practice storm")
}

test "the practice storm plays through to a twelve-bottle mixture" {
  tab = open_tab("/")
  play_a_practice(tab)
  expect read(tab, ".headline p") == ["1,938 mL", "from 12 bottles, for 782,340 L of runoff"]

  // Worked out separately with fractions, the exact shares are 2.38, 25.27, 73.13, 150.86, 250.00,
  // 322.83, 259.51, 129.61, 238.26, 348.84, 112.37 and 24.97 mL.
  pours = [2, 26, 73, 151, 250, 322, 260, 130, 238, 349, 112, 25]
  expect column(tab, ".shares", 6) == pours.map(pour => "{pour} mL")
}

test "a new storm after a practice is a real one, on the real clock" {
  set_time_limit(120s)
  tab = open_tab("/")
  play_a_practice(tab)
  tab.click("Sample")
  tab.click("Start a new storm")
  tab.click("Leave it")
  paste_table(tab, "0 0\n50 100")
  tab.click("Go to sampling")
  answer(tab, "5")
  expect column(tab, ".log", 1) == ["9:00 AM"] and tab.count(css(".practice")) == 0
}

test "a table that was typed during a practice isn't erased without a warning" {
  tab = open_tab("/")
  tab.click("Try a practice storm")
  tab.click("Set up")
  paste_table(tab, "1 2\n3 4")
  tab.click("Leave practice")
  expect column(tab, ".rating", 1) == ["1 cm", "3 cm"]
  expect tab.has_text(role(:dialog), "any table or settings that you entered during it")
  tab.click("Cancel")
  expect column(tab, ".rating", 1) == ["1 cm", "3 cm"]
}
