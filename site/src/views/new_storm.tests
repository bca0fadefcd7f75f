import test_tabs { open_tab }
import ../steps { answer, at_the_bench, column }

with test_tabs

test "a yes to clearing one storm doesn't clear the next, which another tab has begun" {
  tab = at_the_bench()
  tab.click("Sample")
  tab.click("Start a new storm")
  other = open_tab("/")
  other.click("Sample")
  other.click("Start a new storm")
  other.click("Clear it")
  other.click("Go to sampling")
  answer(other, "7")
  tab.click("Clear it")
  expect column(other, ".log", 3) == ["7 cm"] and column(tab, ".log", 3) == ["7 cm"]
}
