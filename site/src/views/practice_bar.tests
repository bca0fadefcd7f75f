import test_tabs { css, open_tab, role, wait }
import ../steps { answer, at_the_outlet, column, paste_table, play_a_practice, read }

with test_tabs

test "a practice has its own clock and table, and leaves no trace" {
  tab = at_the_outlet()
  tab.click("Set up")
  tab.click("Try a practice storm")
  expect read(tab, ".gauge") == ["4 cm"]
  answer(tab, "4")
  tab.double_click("Next call")
  expect read(tab, ".gauge") == ["10 cm"] and read(tab, ".call h2") == ["Fill bottle 2"]
  tab.click("Play the rest")
  tab.click("Leave practice")
  tab.click("Leave it")
  wait(2s)
  expect column(tab, ".rating", 1) == ["0 cm", "50 cm"]
  tab.click("Go to sampling")
  answer(tab, "5")
  expect column(tab, ".log", 1) == ["9:00 AM"]
  tab.click("Set up")
  expect not tab.is_visible("Try a practice storm")
}

test "the practice storm plays through to a twelve-bottle mixture, and uses both of its spares" {
  tab = open_tab("/")
  play_a_practice(tab)
  expect read(tab, ".headline p")
    == ["3,000 mL", "from 12 bottles and 1 spare, for 782,340 L of runoff"]

  // Worked out separately with fractions, the exact shares are 3.68, 39.11, 113.20, 233.53, 386.99,
  // 499.73, 401.72, 200.63, 368.82, 540.00, 173.94 and 38.65 mL.
  expect column(tab, ".shares", 1)[4..8] == ["Bottle 5", "Spare A", "Bottle 6", "Spare B"]
  pours = [4, 39, 113, 234, 250, 137, 499, 0, 402, 201, 368, 540, 174, 39]
  expect column(tab, ".shares", 6) == pours.map(pour => "{pour} mL")
}

test "a new storm after a practice is a real one, on the real clock" {
  tab = open_tab("/")
  play_a_practice(tab)
  tab.click("Sample")
  tab.click("Start a new storm")
  tab.click("Leave it")
  paste_table(tab, "0 0\n50 100")
  tab.click("Go to sampling")
  answer(tab, "5")
  expect column(tab, ".log", 1) == ["9:00 AM"] and tab.count(css(".practice")) == 0
}

test "a table that was typed during a practice isn't erased without a warning" {
  tab = open_tab("/")
  tab.click("Try a practice storm")
  tab.click("Set up")
  paste_table(tab, "1 2\n3 4")
  tab.click("Leave practice")
  expect column(tab, ".rating", 1) == ["1 cm", "3 cm"]
  expect tab.has_text(role(:dialog), "any table or settings that you entered during it")
  tab.click("Cancel")
  expect column(tab, ".rating", 1) == ["1 cm", "3 cm"]
}
