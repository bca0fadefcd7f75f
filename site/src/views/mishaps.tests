import test_tabs { BrowserTab, css }
import ../steps {
  answer, at_the_bench, at_the_bench_with_spares, at_the_outlet, attributes, choose_marks, column,
  correct, end_the_storm, fill_any_spare, find_pair_short, find_short, go_back, pocket, pour,
  pour_the_rest, read, read_record, spill_the_jug,
}

with test_tabs

test "a bottle that's found short midway shrinks the jug and the later pours" {
  set_time_limit(120s)
  tab = at_the_bench()
  tab.type("The lab wants (mL)", "1200")
  tab.click("Start pouring")
  expect pour(tab) == "From bottle 1, measure 50 mL"
  find_short(tab, "600")
  expect tab.is_disabled("Adjust the mixture")
  tab.type("It really holds (mL)", "360")
  expect read(tab, ".outcome")[0].starts_with("The mixture shrinks to 720 mL")
  tab.click("Adjust the mixture")
  expect read(tab, ".headline p")[1].ends_with("Keep 30 mL.")
  expect pour(tab) == "From the jug, pour off 20 mL"
  expect attributes(tab, ".layer rect", "height") == "7.5"
  expect pour(tab) == "From bottle 2, measure 360 mL"
  expect pour(tab) == "From bottle 3, measure 330 mL"
  expect read(tab, ".jug figcaption") == ["720 mL of 720 mL"]
}

test "a first bottle that's spilled leads to a fresh plan" {
  set_time_limit(120s)
  tab = at_the_bench()
  tab.click("Start pouring")
  find_short(tab, "0")
  tab.click("Adjust the mixture")
  expect column(tab, ".shares", 2) == ["Lost", "9:00 AM – 9:25 AM", "9:25 AM – 9:40 AM"]
}

test "after the jug spills, the plan uses only what's left" {
  set_time_limit(120s)
  tab = at_the_bench()
  tab.type("The lab wants (mL)", "1200")
  tab.click("Start pouring")
  _ = pour(tab)
  _ = pour(tab)
  tab.click("The jug spilled")
  expect forecast(tab) == "300 mL, or 1,200 mL without bottle 2."
  tab.click("Start again")
  expect column(tab, ".shares", 5) == ["950 mL", "150 mL", "1,000 mL"]
  expect read(tab, ".amount") == ["300 mL"]
}

// The first bottle's exact share is 4.4 mL, so the jug has less than that when the second is short.
test "a milliliter's shortage costs little, and is remembered after the jug spills" {
  set_time_limit(120s)
  tab = at_the_bench()
  tab.type("The lab wants (mL)", "106")
  tab.click("Start pouring")
  expect pour(tab) == "From bottle 1, measure 4 mL"
  expect read(tab, ".crate span") == ["✓", "53", "49"]
  find_short(tab, "52")
  expect read(tab, ".outcome") == ["The mixture shrinks to 104 mL."]
  tab.click("Adjust the mixture")
  expect read(tab, ".crate span") == ["✓", "52", "48"]
  expect pour(tab) == "From bottle 2, measure 52 mL"
  tab.click("The jug spilled")
  tab.click("Cancel")
  expect read(tab, ".jug figcaption") == ["56 mL of 104 mL"]
  spill_the_jug(tab)
  expect column(tab, ".shares", 5) == ["996 mL", "0 mL", "1,000 mL"]
}

test "a finished jug that spills leaves each bottle less all of its pour" {
  set_time_limit(120s)
  tab = at_the_bench()
  tab.click("Start pouring")
  for _ in 0..3 { _ = pour(tab) }
  spill_the_jug(tab)
  expect column(tab, ".shares", 5) == ["937 mL", "0 mL", "313 mL"]
}

test "after any pour, a spill can be reported, and the bottles keep just what wasn't poured" {
  set_time_limit(120s)
  tab = at_the_bench()
  tab.type("The lab wants (mL)", "1200")
  tab.click("Start pouring")
  _ = pour(tab)

  // The second bottle is short or empty, so that the mixture can end in each way.
  (holds, steps) = each((360, 0), (360, 1), (360, 2), (360, 3), (0, 0), (0, 1))
  find_short(tab, "{holds}")
  tab.click("Adjust the mixture")
  var bottles = [950, holds, 1000]
  for _ in 0..steps {
    if pour(tab).words().list() is ["From", "bottle", number, "measure", amount, "mL"] {
      bottles[Int(number[0] - '1')] -= amount.to_int() else panic("a pour is a number")
    }
  }

  spill_the_jug(tab)
  expect column(tab, ".shares", 5) == bottles.map(left => "{left.with_commas()} mL")
}

test "a bottle that a spill used up isn't called lost, until it's corrected and then emptied" {
  set_time_limit(120s)
  tab = at_the_bench()
  tab.click("Start pouring")
  for _ in 0..2 { _ = pour(tab) }
  spill_the_jug(tab)
  expect column(tab, ".shares", 2)[1] == "Used up by a spilled jug"
  tab.click("Sample")
  expect read(tab, ".crate li:nth-child(2) span") == ["used"]
  for (holds, remark) in [("0", "Used up by a spilled jug."), ("5", ""), ("0", "Lost.")] {
    correct(tab, 2, holds)
    expect column(tab, ".log", 6)[1..].join("") == remark
  }
}

test "the crate doesn't call a dropped bottle lost" {
  set_time_limit(120s)
  tab = at_the_bench()
  tab.click("Start pouring")
  _ = pour(tab)
  find_short(tab, "0")
  tab.click("Adjust the mixture")
  spill_the_jug(tab)
  tab.click("Sample")
  expect read(tab, ".crate li:nth-child(2) span") == ["dropped"]
}

test "going without a short bottle is offered only if that makes a larger mixture" {
  set_time_limit(120s)
  tab = at_the_bench()
  tab.click("Start pouring")

  // With nothing in the jug, the fresh plan has its own offer.
  find_short(tab, "1")
  expect not tab.is_visible("Go without it")
  tab.click("Cancel")
  _ = pour(tab)
  tab.click("This bottle is short")
  offer =
    "Without bottle 2, you could mix 750 mL, which would stand for 50.0% of the storm's runoff."
  for (holds, size, is_offered) in [
    ("1", "2", true), ("374", "748", true), ("375", "750", false), ("700", "1,400", false),
    ("0", "750", false),
  ] {
    tab.type("It really holds (mL)", holds)
    expect read(tab, ".outcome")[0].starts_with("The mixture shrinks to {size} mL")
    expect read(tab, ".offer").join("") == if is_offered { offer } else { "" }
    expect tab.is_visible("Go without it") == is_offered
  }
}

test "going without a bottle is as entering 0, Back takes it back, and Enter keeps the bottle" {
  set_time_limit(120s)
  tab = at_the_bench()
  tab.click("Start pouring")
  _ = pour(tab)
  find_short(tab, "1")
  tab.press("enter")
  expect read(tab, ".jug figcaption") == ["63 mL of 2 mL"]
  _ = go_back(tab)
  find_short(tab, "0")
  tab.press("enter")
  with_zero = tab.stored(:unsent, "storm-sample")
  _ = go_back(tab)

  find_short(tab, "1")
  tab.click("Go without it")
  expect tab.stored(:unsent, "storm-sample") == with_zero
  expect go_back(tab) == "Take back bottle 2's shortage?"
  expect read(tab, ".jug figcaption") == ["63 mL of 1,500 mL"]

  find_short(tab, "1")
  tab.click("Go without it")
  expect pour_the_rest(tab) == ["687 mL"]
  expect read_record(tab) == [
    "It stands for only 50.0% of the storm's 72,000 L of runoff.",
    "Bottle 2, filled at 9:10 AM, is missing: it was dropped while pouring. "
      + "Its own share of the runoff is 50.0%.",
  ]
}

test "after a spill and a reload, each of a pair holds what was left in it" {
  set_time_limit(120s)
  tab = at_the_bench_with_spares()
  tab.click("Start pouring")
  for _ in 0..2 { _ = pour(tab) }
  spill_the_jug(tab)
  tab.reload()
  expect column(tab, ".shares", 5) == ["875 mL", "0 mL", "250 mL", "1,000 mL", "1,000 mL"]
  expect read(tab, ".amount") == ["500 mL"]
  expect read(tab, ".shortage p")[1].contains("you could mix 1,909 mL. Leave out bottle 2")
  tab.click("Start pouring")
  expect pour(tab) == "From bottle 1, measure 21 mL"
  expect tab.is_visible("Take none from bottle 2, which is empty.")
  expect pour(tab) == "From spare B, measure 250 mL"
  expect tab.is_visible("Take none from spare A.")
  expect pour(tab) == "From bottle 3, measure 229 mL"
}

fn at_the_first_pair() -> BrowserTab {
  tab = at_the_bench_with_spares()
  tab.click("Start pouring")
  _ = pour(tab)
  tab
}

test "a short pair changes just its split if it has enough, and otherwise shrinks the mixture" {
  set_time_limit(120s)
  tab = at_the_first_pair()
  find_pair_short(tab, "600", "1000")
  expect read(tab, ".outcome") == [
    "Together they have enough, so the mixture stays 3,000 mL. "
      + "You'll take 600 mL from bottle 2 and 900 mL from spare B.",
  ]

  tab.click("Use these levels")
  tab.reload()
  expect read(tab, ".amount, .jug figcaption") == ["600 mL", "900 mL", "125 mL of 3,000 mL"]
  expect go_back(tab) == "Take back the levels that you measured?"
  expect read(tab, ".amount, .jug figcaption") == ["750 mL", "750 mL", "125 mL of 3,000 mL"]

  find_pair_short(tab, "200", "1000")
  tab.click("Adjust the mixture")
  expect read(tab, ".jug figcaption") == ["125 mL of 2,400 mL"]
  expect pour_the_rest(tab) == ["25 mL", "200 mL", "1,000 mL", "1,000 mL", "100 mL"]
  expect column(tab, ".record", 4)
    == ["125 mL", "-25 mL", "200 mL", "1,000 mL", "1,000 mL", "100 mL"]
}

test "a pair can't be found overfull, and is dropped only if both are empty" {
  set_time_limit(120s)
  tab = at_the_first_pair()
  find_pair_short(tab, "0", "1001")
  expect read(tab, ".outcome") == ["That's more than a bottle holds."]
  expect tab.is_disabled("Adjust the mixture") and not tab.is_visible("Go without it")
  tab.type("Spare B really holds (mL)", "10")
  expect read(tab, ".outcome")[0].starts_with("The mixture shrinks to 20 mL, and the jug")
  expect read(tab, ".offer")[0].starts_with("Without bottle 2 and spare B, you could mix 1,500 mL,")
  tab.type("Spare B really holds (mL)", "0")
  tab.click("Adjust the mixture")
  expect pour_the_rest(tab) == ["1,000 mL", "375 mL"] and read(tab, ".amount") == ["1,500 mL"]
  expect read_record(tab)[1..] == [
    "Bottle 2, filled at 9:10 AM, is missing: it was dropped while pouring. "
      + "Its own share of the runoff is 50.0%.",
  ]
}

test "a pair is measured again by its whole marks, and with none she can only go without it" {
  set_time_limit(120s)
  tab = at_the_bench_with_spares()
  choose_marks(tab, 10)
  tab.click("Start pouring")
  _ = pour(tab)
  tab.click("This bottle is short")
  for (bottle, spare, outcome) in [
    (
      "755",
      "759",
      "Together they have enough, so the mixture stays 3,000 mL. "
        + "You'll take 750 mL from bottle 2 and 750 mL from spare B.",
    ),
    (
      "755",
      "745",
      "That's 1,490 mL in whole marks. "
        + "The mixture shrinks to 2,980 mL, and the jug is poured down to match.",
    ),
    ("9", "9", "None of that can be measured with 10 mL marks, so it can't be kept."),
  ] {
    tab.type("Bottle 2 really holds (mL)", bottle)
    tab.type("Spare B really holds (mL)", spare)
    expect read(tab, ".outcome") == [outcome]
  }

  tab.press("enter")
  expect tab.is_disabled("Keep it") and tab.is_enabled("Go without it")
  expect read(tab, ".offer")[0].contains("you could mix 1,500 mL")

  tab.type("Spare B really holds (mL)", "995")
  tab.press("enter")
  expect pour(tab) == "From the jug, pour off 50 mL"
  expect tab.is_visible("Take none from bottle 2, which has less than one mark.")
  expect pour_the_rest(tab) == ["990 mL", "910 mL"]
}

// Pours 60 mL from bottle 1 and 750 mL from bottle 2, and reports the jug spilled.
fn spill_after_two_pours(second_holds: Str, wanted: Str) -> BrowserTab {
  tab = at_the_bench()
  choose_marks(tab, 10)
  tab.type("The lab wants (mL)", wanted)
  tab.press("enter")
  correct(tab, 2, second_holds)
  tab.click("Start pouring")
  expect pour(tab) == "From bottle 1, measure 60 mL"
  expect pour(tab) == "From bottle 2, measure 750 mL"
  tab.click("The jug spilled")
  tab
}

// Returns what the question before starting again says that she could mix.
fn forecast(tab: BrowserTab) -> Text {
  detail = read(tab, "[role=alertdialog] p").join(" ")
  detail.cut_text("What's left would make ").1 else panic("the question has a forecast")
}

test "a bottle that a spill leaves with less than a mark is used up, and doesn't stop the plan" {
  set_time_limit(120s)
  tab = spill_after_two_pours("755", "3000")
  expect forecast(tab) == "1,840 mL."
  tab.click("Start again")
  expect read(tab, ".amount") == ["1,840 mL"]
  expect column(tab, ".shares", 5) == ["940 mL", "0 mL", "1,000 mL"]
  tab.click("Start pouring")
  expect pour_the_rest(tab) == ["840 mL", "1,000 mL"]
  expect read_record(tab)[2..] == [
    "Bottle 2, filled at 9:10 AM, is missing: it was used up by a spilled jug. "
      + "Its own share of the runoff is 50.0%.",
  ]
}

test "the question before starting again names the bottle that the new plan offers to leave out" {
  set_time_limit(120s)
  tab = spill_after_two_pours("760", "1500")
  expect forecast(tab) == "20 mL, or 1,500 mL without bottle 2."
  tab.click("Start again")
  expect read(tab, ".amount") == ["20 mL"] and column(tab, ".shares", 5)[1] == "10 mL"
  tab.click("Leave out bottle 2")
  expect read(tab, ".amount") == ["1,500 mL"]
}

const check_both = "Check both levels before adding either to the jug."
const already_poured = "Bottle 2 is already in the jug"

test "a spare that's short once its bottle is in the jug counts as a spilled jug, after a yes" {
  set_time_limit(120s)
  tab = at_the_bench_with_spares()
  choose_marks(tab, 10)
  tab.click("Start pouring")
  expect not tab.is_visible(check_both) and pour(tab) == "From bottle 1, measure 130 mL"
  expect read(tab, ".headline > *")[..3] == [check_both, "From bottle 2, measure", "750 mL"]
  before = tab.stored(:unsent, "storm-sample")
  tab.click("This bottle is short")
  tab.type("Spare B really holds (mL)", "300")
  tab.click(already_poured)
  expect forecast(tab) == "600 mL, or 1,890 mL without bottle 2."
  tab.press("escape")
  expect tab.count(css("[role=alertdialog]")) == 0 and tab.stored(:unsent, "storm-sample") == before

  tab.click(already_poured)
  tab.click("Start again")
  tab.reload()
  expect column(tab, ".shares", 5) == ["870 mL", "0 mL", "300 mL", "1,000 mL", "1,000 mL"]
  tab.click("Start pouring")
  expect pour(tab) == "From bottle 1, measure 30 mL"

  // These two steps each take from just one of a pair.
  for instruction in ["From spare B, measure 300 mL", "From bottle 3, measure 270 mL"] {
    tab.click("This bottle is short")
    expect not tab.is_visible(check_both) and not tab.screen().contains("already in the jug")
    tab.click("Cancel")
    expect pour(tab) == instruction
  }

  expect read_record(tab)[1..]
    == ["A jug was spilled, and this sample was mixed from what was left in the bottles."]
}

test "a bottle that's alone in the jug is poured back, and both are measured" {
  set_time_limit(120s)
  tab = at_the_outlet(spares: "2")
  answer(tab, "20")
  fill_any_spare(tab)
  pocket(tab, 10m)
  answer(tab, "20")
  fill_any_spare(tab)
  end_the_storm(tab)
  choose_marks(tab, 10)
  tab.click("Start pouring")
  expect tab.is_visible(check_both)
  tab.click("This bottle is short")
  tab.type("Bottle 1 really holds (mL)", "1000")
  tab.type("Spare A really holds (mL)", "300")
  expect read(tab, ".half-poured")
    == ["If any is already in the jug, pour it back into bottle 1, and measure both."]
  expect read(tab, "dialog button") == ["Cancel", "Adjust the mixture"]
  tab.click("Adjust the mixture")
  expect read(tab, ".amount") == ["2,600 mL"] and tab.is_visible("Start pouring")
}

test "a half-poured pair needs a possible level for its spare, and she's told if that's enough" {
  set_time_limit(120s)
  tab = at_the_first_pair()
  tab.click("This bottle is short")
  expect tab.is_disabled(already_poured)
  tab.type("Spare B really holds (mL)", "1001")
  expect tab.is_disabled(already_poured)
  expect read(tab, ".outcome") == ["That's more than a bottle holds."]
  for (holds, is_enough) in [("749", false), ("750", true)] {
    tab.type("Spare B really holds (mL)", holds)
    tab.click(already_poured)
    expect tab.has_text(css("[role=alertdialog]"), "you could cancel and carry on") == is_enough
    tab.press("escape")
  }
}

// The pours are 60, 750 and 690 mL.
fn pouring_by_tens() -> BrowserTab {
  tab = at_the_bench()
  choose_marks(tab, 10)
  tab.click("Start pouring")
  tab
}

test "a short bottle shrinks the mixture to a mark, and whole marks are poured off" {
  set_time_limit(120s)
  (poured, holds, total, rest) =
    each((1, "500", "1,000 mL", "20 mL, 500 mL, 460 mL"), (2, "600", "1,300 mL", "110 mL, 600 mL"))
  tab = pouring_by_tens()
  for _ in 0..poured { _ = pour(tab) }
  find_short(tab, holds)
  tab.press("enter")
  expect read(tab, ".bench h2") == ["From the jug, pour off"]
  expect pour_the_rest(tab).join(", ") == rest and read(tab, ".amount") == [total]
}

test "after a spill, what's left is planned by the marks" {
  set_time_limit(120s)
  tab = pouring_by_tens()
  for _ in 0..2 { _ = pour(tab) }
  tab.click("The jug spilled")
  expect tab.has_text(css("dialog"), "What's left would make 1,840\u{a0}mL.")
  tab.click("Start again")
  expect column(tab, ".shares", 2)[1] == "Used up by a spilled jug"
  expect column(tab, ".shares", 5) == ["940 mL", "0 mL", "1,000 mL"]
  expect read(tab, ".amount") == ["1,840 mL"]
  expect column(tab, ".shares", 6) == ["840 mL", "0 mL", "1,000 mL"]
}

test "a half-poured pair with no whole mark left is used up, and its spare is free" {
  set_time_limit(120s)
  tab = at_the_bench_with_spares()
  choose_marks(tab, 10)
  tab.click("Start pouring")
  expect pour(tab) == "From bottle 1, measure 130 mL"
  tab.click("This bottle is short")
  tab.type("Spare B really holds (mL)", "9")
  tab.click(already_poured)
  expect forecast(tab) == "1,890 mL, or 2,000 mL without bottle 1."
  tab.click("Start again")
  expect column(tab, ".shares", 2)[1] == "Used up by a spilled jug"
  tab.click("Start pouring")
  expect read(tab, ".spares small") == ["for 3", "empty"]
  expect pour(tab) == "From bottle 1, measure 870 mL"
  expect pour(tab) == "From bottle 3, measure 1,000 mL Then from spare A, measure 20 mL"
  expect read_record(tab)[1..] == [
    "A jug was spilled, and this sample was mixed from what was left in the bottles.",
    "Bottle 2, filled at 9:10 AM, is missing: it was used up by a spilled jug. "
      + "Its own share of the runoff is 50.0%.",
  ]
}
