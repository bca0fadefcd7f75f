import test_tabs { css }
import ../steps {
  after_a_short_storm, answer, at_the_outlet, attributes, change_crate, pocket, read,
}

with test_tabs

test "the figures and the crate show the storm so far" {
  tab = after_a_short_storm()
  expect read(tab, ".figures dd") == ["40 min", "72,000 L", "9 of 12", "1:50 PM"]
  levels = [1, 2, 3, 4].map(n => attributes(tab, ".crate li:nth-child({n}) .water", "height"))
  expect levels == ["48", "36", "48", "0"]
  expect tab.count(css(".crate li")) == 12 and read(tab, ".crate [aria-current=true]") == ["4"]
}

test "the chart gives each bottle the flow in its period" {
  tab = after_a_short_storm()

  // Skipping the next call makes the chart 80 minutes wide, which gives round percentages.
  pocket(tab, 10m)
  tab.click("Skip this call")
  expect read(tab, ".time-labels text") == ["9:00 AM", "9:40 AM", "10:20 AM"]
  expect read(tab, ".flow-label") == ["0", "20", "40", "60"]
  expect attributes(tab, ".band.tone-2 .period", "x width") == "6.25% 25%"
  expect attributes(tab, ".band.tone-2 .block:nth-child(2)", "x width") == "18.75% 12.5%"
  expect attributes(tab, ".band.tone-3 .block:nth-child(2)", "x width y height")
    == "37.5% 12.5% 25% 75%"
  expect attributes(tab, ".trace circle:last-child", "cx cy") == "50% 25%"
  expect attributes(tab, ".depth-only", "cx") == "25%"
  expect read(tab, ".upcoming + text") == ["4", "5", "6"]
  expect tab.count(css(".upcoming[x1='75%']")) == 1
}

test "bottles that last until tomorrow evening aren't said to run out this evening" {
  tab = at_the_outlet(bottles: "24")
  change_crate(tab, "First wait (min)", "30")
  expect read(tab, ".figures dd")[3] == "Mar 2, 6:30 PM"
}

test "the crate shows each spare, its level and its bottle" {
  tab = at_the_outlet(spares: "2")
  expect read(tab, ".spares small") == ["empty", "empty"]
  answer(tab, "5")
  tab.type("In the spare (mL)", "250")
  tab.click("Log spare A")
  expect read(tab, ".spares text") == ["A", "B"]
    and read(tab, ".spares small") == ["for 1", "empty"]
  levels = [1, 2].map(n => attributes(tab, ".spares li:nth-child({n}) .water", "height"))
  expect levels == ["12", "0"] and tab.count(css(".spares .tone-1")) == 1
}
