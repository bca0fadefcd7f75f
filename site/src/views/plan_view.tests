import test_tabs { css, open_tab, wait }
import ../steps {
  after_a_short_storm, answer, at_the_bench, at_the_bench_with_spares, at_the_outlet, choose_marks,
  column, correct, end_the_storm, leave_out, pocket, pour_the_rest, read, read_record,
}

with test_tabs

test "the plan shows each period and pour, and why the mixture shrank" {
  tab = at_the_bench()
  expect read(tab, ".headline p") == ["1,500 mL", "from 3 bottles, for 72,000 L of runoff"]
  expect column(tab, ".shares", 2)
    == ["9:00 AM – 9:05 AM", "9:05 AM – 9:25 AM", "9:25 AM – 9:40 AM"]
  expect column(tab, ".shares", 3) == ["3,000 L", "36,000 L", "33,000 L"]
  expect column(tab, ".shares", 4) == ["4.2%", "50.0%", "45.8%"]
  expect column(tab, ".shares", 5) == ["1,000 mL", "750 mL", "1,000 mL"]
  expect column(tab, ".shares", 6) == ["63 mL", "750 mL", "687 mL"]
  expect tab.has_text(
    css(".shortage"),
    "Bottle 2 stands for 50.0% of the flow and holds only 750\u{a0}mL",
  )

  tab.type("The lab wants (mL)", "1200")
  tab.press("enter")
  expect column(tab, ".shares", 6) == ["50 mL", "600 mL", "550 mL"]
  expect tab.count(css(".shortage")) == 0
}

test "a nearly empty bottle can be left out, and put back" {
  tab = at_the_bench()
  correct(tab, 2, "60")
  expect read(tab, ".amount") == ["120 mL"]

  // The others then meet at 9:20, with 33,000 and 39,000 L, and 1,000 mL is 39/72 of 1,846.
  expect tab.has_text(css(".shortage"), "you could mix 1,846\u{a0}mL")
  tab.click("Leave out bottle 2")
  expect column(tab, ".shares", 2) == ["9:00 AM – 9:20 AM", "Left out", "9:20 AM – 9:40 AM"]
  expect column(tab, ".shares", 6) == ["846 mL", "0 mL", "1,000 mL"]
  tab.click("Put back bottle 2")
  expect read(tab, ".amount") == ["120 mL"]
}

test "the page doesn't suggest leaving out a full bottle from the peak" {
  tab = at_the_bench()
  tab.click("Correct bottle 2")
  tab.type("It holds (mL)", "1000")
  tab.type("Depth (cm)", "50")
  tab.click("Save")

  // It now has 72,000 of 108,000 L. Without it, the mixture would be 1,565 mL.
  expect read(tab, ".amount") == ["1,500 mL"] and not tab.is_visible("Leave out bottle 2")
}

test "a last depth lengthens the last period, and the storm can be resumed" {
  tab = after_a_short_storm()
  tab.click("Mix")
  expect tab.is_visible("Mixing comes after the storm")
  tab.click("Go to sampling")
  pocket(tab, 10m)
  tab.click("End the storm")
  expect tab.count(css(".gap")) == 0
  tab.type("Last depth (cm)", "2.5")
  tab.click("Log it and end")
  expect column(tab, ".shares", 3) == ["3,000 L", "36,000 L", "48,000 L"]
  tab.click("Sample")
  tab.click("Resume sampling")
  expect read(tab, ".call h2") == ["Fill bottle 4"]
}

test "a storm of one reading has nothing to mix" {
  tab = at_the_outlet()
  answer(tab, "5")
  end_the_storm(tab)
  expect tab.has_text(css(".alert"), "There's nothing to mix.") and tab.is_disabled("Start pouring")
}

test "a last depth on the next morning is warned of, before and after, until it's removed" {
  after_a_short_storm().close()
  wait(23h)
  tab = open_tab("/")
  tab.click("End the storm")
  expect read(tab, ".gap") == [
    "The last reading was 23 h ago, so a depth logged now would make a long gap, which could "
      + "outweigh the rest of the storm. To avoid that, use “End at the last reading”.",
  ]

  tab.type("Last depth (cm)", "0")
  tab.click("Log it and end")
  expect column(tab, ".shares", 6) == ["2 mL", "19 mL", "999 mL"]
  expect read(tab, ".gaps p") == [
    "There's a long gap between readings, from 9:40 AM to Mar 2, 8:40 AM, with 96.3% of the runoff.",
    "If a reading is wrong or was typed late, you can correct or remove it under Sample.",
  ]

  tab.click("Sample")
  tab.click(css("[aria-label^='Correct the depth at Mar 2']"))
  tab.click("Remove")
  tab.click("Remove it")
  tab.click("Mix")
  expect tab.count(css(".gaps")) == 0 and read(tab, ".amount") == ["1,500 mL"]
}

test "the plan and the record name a gap of 61 minutes, and not one of 60" {
  set_time_limit(120s)  // The page ticks through more than an hour, which is slow.
  tab = at_the_outlet()
  answer(tab, "5")
  for (time, depth) in [(60m, "20"), (61m, "10")] {
    pocket(tab, time)
    answer(tab, depth)
  }

  end_the_storm(tab)
  gap = "There's a long gap between readings, from 10:00 AM to 11:01 AM, with 55.0% of the runoff."
  expect read(tab, ".gaps p:not(:last-child)") == [gap]
  tab.click("Start pouring")
  expect pour_the_rest(tab) == ["124 mL", "1,000 mL", "252 mL"]
  expect read_record(tab) == ["It stands for all of the storm's 199,800 L of runoff.", gap]
}

test "the plan gives what comes from each spare, and a pair with an empty bottle isn't missing" {
  tab = at_the_bench_with_spares()
  expect read(tab, ".headline p")
    == ["3,000 mL", "from 3 bottles and 2 spares, for 72,000 L of runoff"]
  expect column(tab, ".shares", 1) == ["Bottle 1", "Bottle 2", "Spare B", "Bottle 3", "Spare A"]
  expect column(tab, ".shares", 4) == ["4.2%", "50.0%", "45.8%"]
  expect column(tab, ".shares", 5) == ["1,000 mL", "750 mL", "1,000 mL", "1,000 mL", "1,000 mL"]
  expect column(tab, ".shares", 6) == ["125 mL", "750 mL", "750 mL", "1,000 mL", "375 mL"]

  correct(tab, 2, "0")
  expect read(tab, ".headline p")
    == ["2,000 mL", "from 2 bottles and 1 spare, for 72,000 L of runoff"]
  expect column(tab, ".shares", 6) == ["83 mL", "0 mL", "1,000 mL", "917 mL", "0 mL"]
  expect read(tab, ".shortage p")[0].contains("holds only 1,000 mL with spare B,")
  tab.click("Start pouring")
  _ = pour_the_rest(tab)
  expect read_record(tab) == ["It stands for all of the storm's 72,000 L of runoff."]
}

test "a bottle and its spare are left out together" {
  tab = at_the_bench_with_spares()
  leave_out(tab, "spare B")
  expect read(tab, ".amount") == ["2,181 mL"]
  expect column(tab, ".shares", 6) == ["1,000 mL", "0 mL", "0 mL", "1,000 mL", "181 mL"]
  tab.click("Start pouring")
  _ = pour_the_rest(tab)
  expect read_record(tab)[1..] == [
    "Bottle 2, filled at 9:10 AM, is missing: it was left out. Its own share of the runoff is 50.0%.",
  ]
}

test "a level between marks counts for its whole marks, and less than one can be left out" {
  tab = at_the_bench()
  choose_marks(tab, 10)
  correct(tab, 2, "759")
  expect column(tab, ".shares", 5)[1] == "759 mL"
  expect column(tab, ".shares", 6) == ["60 mL", "750 mL", "690 mL"]
  expect read(tab, ".shortage p") == [
    "Bottle 2 stands for 50.0% of the flow and holds only 759 mL, which is 750 mL in whole marks, "
      + "so every pour shrinks to keep the shares true.",
    "With its neighbors standing in, you could mix 1,840 mL. Leave out bottle 2",
  ]

  correct(tab, 1, "9")
  correct(tab, 2, "9")
  expect tab.is_disabled("Start pouring")
    and read(tab, ".alert p") == [
      "Bottle 1 stands for 4.2% of the flow and holds only 9 mL, which is 0 mL in whole marks, so "
        + "nothing can be mixed unless you choose finer marks or leave it out.",
      "Leave out bottle 1",
    ]

  tab.click("Leave out bottle 1")
  expect tab.has_text(css(".shortage"), "you could mix 1,000\u{a0}mL")
  tab.click("Leave out bottle 2")
  expect read(tab, ".amount") == ["1,000 mL"]
}
