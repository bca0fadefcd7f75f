import test_tabs
import ../steps {
  at_the_bench, at_the_bench_with_spares, at_the_first_pair, attributes, choose_marks, column,
  find_pair_short, find_short, go_back, pour, pour_the_rest, pouring_by_tens, read, read_record,
}

with test_tabs

test "a bottle that's found short midway shrinks the jug and the later pours" {
  tab = at_the_bench()
  tab.type("The lab wants (mL)", "1200")
  tab.click("Start pouring")
  expect pour(tab) == "From bottle 1, measure 50 mL"
  find_short(tab, "600")
  expect tab.is_disabled("Adjust the mixture")
  tab.type("It really holds (mL)", "360")
  expect read(tab, ".outcome")[0].starts_with("The mixture shrinks to 720 mL")
  tab.click("Adjust the mixture")
  expect read(tab, ".headline p")[1].ends_with("Keep 30 mL.")
  expect pour(tab) == "From the jug, pour off 20 mL"
  expect attributes(tab, ".layer rect", "height") == "7.5"
  expect pour(tab) == "From bottle 2, measure 360 mL"
  expect pour(tab) == "From bottle 3, measure 330 mL"
  expect read(tab, ".jug figcaption") == ["720 mL of 720 mL"]
}

test "a first bottle that's spilled leads to a fresh plan" {
  tab = at_the_bench()
  tab.click("Start pouring")
  find_short(tab, "0")
  tab.click("Adjust the mixture")
  expect column(tab, ".shares", 2) == ["Lost", "9:00 AM – 9:25 AM", "9:25 AM – 9:40 AM"]
}

test "a short bottle shrinks the mixture to a mark, and whole marks are poured off" {
  (poured, holds, total, rest) =
    each((1, "500", "1,000 mL", "20 mL, 500 mL, 460 mL"), (2, "600", "1,300 mL", "110 mL, 600 mL"))
  tab = pouring_by_tens()
  for _ in 0..poured { _ = pour(tab) }
  find_short(tab, holds)
  tab.press("enter")
  expect read(tab, ".bench h2") == ["From the jug, pour off"]
  expect pour_the_rest(tab).join(", ") == rest and read(tab, ".amount") == [total]
}

test "going without a short bottle is offered only if that makes a larger mixture" {
  tab = at_the_bench()
  tab.click("Start pouring")

  // With nothing in the jug, the fresh plan has its own offer.
  find_short(tab, "1")
  expect not tab.is_visible("Go without it")
  tab.click("Cancel")
  _ = pour(tab)
  tab.click("This bottle is short")
  offer =
    "Without bottle 2, you could mix 750 mL, which would stand for 50.0% of the storm's runoff."
  for (holds, size, is_offered) in [
    ("1", "2", true), ("374", "748", true), ("375", "750", false), ("700", "1,400", false),
    ("0", "750", false),
  ] {
    tab.type("It really holds (mL)", holds)
    expect read(tab, ".outcome")[0].starts_with("The mixture shrinks to {size} mL")
    expect read(tab, ".offer").join("") == if is_offered { offer } else { "" }
    expect tab.is_visible("Go without it") == is_offered
  }
}

test "going without a bottle is as entering 0, Back takes it back, and Enter keeps the bottle" {
  tab = at_the_bench()
  tab.click("Start pouring")
  _ = pour(tab)
  find_short(tab, "1")
  tab.press("enter")
  expect read(tab, ".jug figcaption") == ["63 mL of 2 mL"]
  _ = go_back(tab)
  find_short(tab, "0")
  tab.press("enter")
  with_zero = tab.stored(:unsent, "storm-sample")
  _ = go_back(tab)

  find_short(tab, "1")
  tab.click("Go without it")
  expect tab.stored(:unsent, "storm-sample") == with_zero
  expect go_back(tab) == "Take back bottle 2's shortage?"
  expect read(tab, ".jug figcaption") == ["63 mL of 1,500 mL"]

  find_short(tab, "1")
  tab.click("Go without it")
  expect pour_the_rest(tab) == ["687 mL"]
  expect read_record(tab) == [
    "It stands for only 50.0% of the storm's 72,000 L of runoff.",
    "Bottle 2, filled at 9:10 AM, is missing: it was dropped while pouring. "
      + "Its own share of the runoff is 50.0%.",
  ]
}

test "a short pair changes just its split if it has enough, and otherwise shrinks the mixture" {
  tab = at_the_first_pair()
  find_pair_short(tab, "600", "1000")
  expect read(tab, ".outcome") == [
    "Together they have enough, so the mixture stays 3,000 mL. "
      + "You'll take 600 mL from bottle 2 and 900 mL from spare B.",
  ]

  tab.click("Use these levels")
  tab.reload()
  expect read(tab, ".amount, .jug figcaption") == ["600 mL", "900 mL", "125 mL of 3,000 mL"]
  expect go_back(tab) == "Take back the levels that you measured?"
  expect read(tab, ".amount, .jug figcaption") == ["750 mL", "750 mL", "125 mL of 3,000 mL"]

  find_pair_short(tab, "200", "1000")
  tab.click("Adjust the mixture")
  expect read(tab, ".jug figcaption") == ["125 mL of 2,400 mL"]
  expect pour_the_rest(tab) == ["25 mL", "200 mL", "1,000 mL", "1,000 mL", "100 mL"]
  expect column(tab, ".record", 4)
    == ["125 mL", "-25 mL", "200 mL", "1,000 mL", "1,000 mL", "100 mL"]
}

test "a pair can't be found overfull, and is dropped only if both are empty" {
  tab = at_the_first_pair()
  find_pair_short(tab, "0", "1001")
  expect read(tab, ".outcome") == ["That's more than a bottle holds."]
  expect tab.is_disabled("Adjust the mixture") and not tab.is_visible("Go without it")
  tab.type("Spare B really holds (mL)", "10")
  expect read(tab, ".outcome")[0].starts_with("The mixture shrinks to 20 mL, and the jug")
  expect read(tab, ".offer")[0].starts_with("Without bottle 2 and spare B, you could mix 1,500 mL,")
  tab.type("Spare B really holds (mL)", "0")
  tab.click("Adjust the mixture")
  expect pour_the_rest(tab) == ["1,000 mL", "375 mL"] and read(tab, ".amount") == ["1,500 mL"]
  expect read_record(tab)[1..] == [
    "Bottle 2, filled at 9:10 AM, is missing: it was dropped while pouring. "
      + "Its own share of the runoff is 50.0%.",
  ]
}

test "a pair is measured again by its whole marks, and with none she can only go without it" {
  tab = at_the_bench_with_spares()
  choose_marks(tab, 10)
  tab.click("Start pouring")
  _ = pour(tab)
  tab.click("This bottle is short")
  for (bottle, spare, outcome) in [
    (
      "755",
      "759",
      "Together they have enough, so the mixture stays 3,000 mL. "
        + "You'll take 750 mL from bottle 2 and 750 mL from spare B.",
    ),
    (
      "755",
      "745",
      "That's 1,490 mL in whole marks. "
        + "The mixture shrinks to 2,980 mL, and the jug is poured down to match.",
    ),
    ("9", "9", "None of that can be measured with 10 mL marks, so it can't be kept."),
  ] {
    tab.type("Bottle 2 really holds (mL)", bottle)
    tab.type("Spare B really holds (mL)", spare)
    expect read(tab, ".outcome") == [outcome]
  }

  tab.press("enter")
  expect tab.is_disabled("Keep it") and tab.is_enabled("Go without it")
  expect read(tab, ".offer")[0].contains("you could mix 1,500 mL")

  tab.type("Spare B really holds (mL)", "995")
  tab.press("enter")
  expect pour(tab) == "From the jug, pour off 50 mL"
  expect tab.is_visible("Take none from bottle 2, which has less than one mark.")
  expect pour_the_rest(tab) == ["990 mL", "910 mL"]
}

test "levels that tell nothing new, or overfill one of a pair, can't be used" {
  tab = at_the_first_pair()
  for (spare, outcome) in [
    ("1000", "That's enough for its pour, so nothing needs to change."),
    ("1001", "That's more than a bottle holds."),
  ] {
    find_pair_short(tab, "750", spare)
    expect read(tab, ".outcome") == [outcome] and tab.is_disabled("Use these levels")
    tab.click("Cancel")
  }
}
