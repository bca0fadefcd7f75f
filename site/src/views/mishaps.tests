import test_tabs { BrowserTab, css }
import ../steps {
  answer, at_the_bench, at_the_bench_with_spares, at_the_first_pair, at_the_outlet, choose_marks,
  column, correct, end_the_storm, fill_any_spare, find_short, pocket, pour, pour_the_rest,
  pouring_by_tens, read, read_record, spill_the_jug,
}

with test_tabs

test "after the jug spills, the plan uses only what's left" {
  tab = at_the_bench()
  tab.type("The lab wants (mL)", "1200")
  tab.click("Start pouring")
  _ = pour(tab)
  _ = pour(tab)
  tab.click("The jug spilled")
  expect forecast(tab) == "300 mL, or 1,200 mL without bottle 2."
  tab.click("Start again")
  expect column(tab, ".shares", 5) == ["950 mL", "150 mL", "1,000 mL"]
  expect read(tab, ".amount") == ["300 mL"]
}

// The first bottle's exact share is 4.4 mL, so the jug has less than that when the second is short.
test "a milliliter's shortage costs little, and is remembered after the jug spills" {
  tab = at_the_bench()
  tab.type("The lab wants (mL)", "106")
  tab.click("Start pouring")
  expect pour(tab) == "From bottle 1, measure 4 mL"
  expect read(tab, ".crate span") == ["✓", "53", "49"]
  find_short(tab, "52")
  expect read(tab, ".outcome") == ["The mixture shrinks to 104 mL."]
  tab.click("Adjust the mixture")
  expect read(tab, ".crate span") == ["✓", "52", "48"]
  expect pour(tab) == "From bottle 2, measure 52 mL"
  tab.click("The jug spilled")
  tab.click("Cancel")
  expect read(tab, ".jug figcaption") == ["56 mL of 104 mL"]
  spill_the_jug(tab)
  expect column(tab, ".shares", 5) == ["996 mL", "0 mL", "1,000 mL"]
}

test "a finished jug that spills leaves each bottle less all of its pour" {
  tab = at_the_bench()
  tab.click("Start pouring")
  for _ in 0..3 { _ = pour(tab) }
  spill_the_jug(tab)
  expect column(tab, ".shares", 5) == ["937 mL", "0 mL", "313 mL"]
}

test "after any pour, a spill can be reported, and the bottles keep just what wasn't poured" {
  tab = at_the_bench()
  tab.type("The lab wants (mL)", "1200")
  tab.click("Start pouring")
  _ = pour(tab)

  // The second bottle is short or empty, so that the mixture can end in each way.
  (holds, steps) = each((360, 0), (360, 1), (360, 2), (360, 3), (0, 0), (0, 1))
  find_short(tab, "{holds}")
  tab.click("Adjust the mixture")
  var bottles = [950, holds, 1000]
  for _ in 0..steps {
    if pour(tab).words().list() is ["From", "bottle", number, "measure", amount, "mL"] {
      bottles[Int(number[0] - '1')] -= amount.to_int() else panic("a pour is a number")
    }
  }

  spill_the_jug(tab)
  expect column(tab, ".shares", 5) == bottles.map(left => "{left.with_commas()} mL")
}

test "a bottle that a spill used up isn't called lost, until it's corrected and then emptied" {
  tab = at_the_bench()
  tab.click("Start pouring")
  for _ in 0..2 { _ = pour(tab) }
  spill_the_jug(tab)
  expect column(tab, ".shares", 2)[1] == "Used up by a spilled jug"
  tab.click("Sample")
  expect read(tab, ".crate li:nth-child(2) span") == ["used"]
  for (holds, remark) in [("0", "Used up by a spilled jug."), ("5", ""), ("0", "Lost.")] {
    correct(tab, 2, holds)
    expect column(tab, ".log", 6)[1..].join("") == remark
  }
}

test "the crate doesn't call a dropped bottle lost" {
  tab = at_the_bench()
  tab.click("Start pouring")
  _ = pour(tab)
  find_short(tab, "0")
  tab.click("Adjust the mixture")
  spill_the_jug(tab)
  tab.click("Sample")
  expect read(tab, ".crate li:nth-child(2) span") == ["dropped"]
}

test "after a spill and a reload, each of a pair holds what was left in it" {
  tab = at_the_bench_with_spares()
  tab.click("Start pouring")
  for _ in 0..2 { _ = pour(tab) }
  spill_the_jug(tab)
  tab.reload()
  expect column(tab, ".shares", 5) == ["875 mL", "0 mL", "250 mL", "1,000 mL", "1,000 mL"]
  expect read(tab, ".amount") == ["500 mL"]
  expect read(tab, ".shortage p")[1].contains("you could mix 1,909 mL. Leave out bottle 2")
  tab.click("Start pouring")
  expect pour(tab) == "From bottle 1, measure 21 mL"
  expect tab.is_visible("Take none from bottle 2, which is empty.")
  expect pour(tab) == "From spare B, measure 250 mL"
  expect tab.is_visible("Take none from spare A.")
  expect pour(tab) == "From bottle 3, measure 229 mL"
}

// Pours 60 mL from bottle 1 and 750 mL from bottle 2, and reports the jug spilled.
fn spill_after_two_pours(second_holds: Str, wanted: Str) -> BrowserTab {
  tab = at_the_bench()
  choose_marks(tab, 10)
  tab.type("The lab wants (mL)", wanted)
  tab.press("enter")
  correct(tab, 2, second_holds)
  tab.click("Start pouring")
  expect pour(tab) == "From bottle 1, measure 60 mL"
  expect pour(tab) == "From bottle 2, measure 750 mL"
  tab.click("The jug spilled")
  tab
}

// Returns what the question before starting again says that she could mix.
fn forecast(tab: BrowserTab) -> Text {
  detail = read(tab, "[role=alertdialog] p").join(" ")
  detail.cut_text("What's left would make ").1 else panic("the question has a forecast")
}

test "a bottle that a spill leaves with less than a mark is used up, and doesn't stop the plan" {
  tab = spill_after_two_pours("755", "3000")
  expect forecast(tab) == "1,840 mL."
  tab.click("Start again")
  expect read(tab, ".amount") == ["1,840 mL"]
  expect column(tab, ".shares", 5) == ["940 mL", "0 mL", "1,000 mL"]
  tab.click("Start pouring")
  expect pour_the_rest(tab) == ["840 mL", "1,000 mL"]
  expect read_record(tab)[2..] == [
    "Bottle 2, filled at 9:10 AM, is missing: it was used up by a spilled jug. "
      + "Its own share of the runoff is 50.0%.",
  ]
}

test "the question before starting again names the bottle that the new plan offers to leave out" {
  tab = spill_after_two_pours("760", "1500")
  expect forecast(tab) == "20 mL, or 1,500 mL without bottle 2."
  tab.click("Start again")
  expect read(tab, ".amount") == ["20 mL"] and column(tab, ".shares", 5)[1] == "10 mL"
  tab.click("Leave out bottle 2")
  expect read(tab, ".amount") == ["1,500 mL"]
}

const check_both = "Check both levels before adding either to the jug."
const already_poured = "Bottle 2 is already in the jug"

test "a spare that's short once its bottle is in the jug counts as a spilled jug, after a yes" {
  tab = at_the_bench_with_spares()
  choose_marks(tab, 10)
  tab.click("Start pouring")
  expect not tab.is_visible(check_both) and pour(tab) == "From bottle 1, measure 130 mL"
  expect read(tab, ".headline > *")[..3] == [check_both, "From bottle 2, measure", "750 mL"]
  before = tab.stored(:unsent, "storm-sample")
  tab.click("This bottle is short")
  tab.type("Spare B really holds (mL)", "300")
  tab.click(already_poured)
  expect forecast(tab) == "600 mL, or 1,890 mL without bottle 2."
  tab.press("escape")
  expect tab.count(css("[role=alertdialog]")) == 0 and tab.stored(:unsent, "storm-sample") == before

  tab.click(already_poured)
  tab.click("Start again")
  tab.reload()
  expect column(tab, ".shares", 5) == ["870 mL", "0 mL", "300 mL", "1,000 mL", "1,000 mL"]
  tab.click("Start pouring")
  expect pour(tab) == "From bottle 1, measure 30 mL"

  // These two steps each take from just one of a pair.
  for instruction in ["From spare B, measure 300 mL", "From bottle 3, measure 270 mL"] {
    tab.click("This bottle is short")
    expect not tab.is_visible(check_both) and not tab.screen().contains("already in the jug")
    tab.click("Cancel")
    expect pour(tab) == instruction
  }

  expect read_record(tab)[1..]
    == ["A jug was spilled, and this sample was mixed from what was left in the bottles."]
}

test "a bottle that's alone in the jug is poured back, and both are measured" {
  tab = at_the_outlet(spares: "2")
  answer(tab, "20")
  fill_any_spare(tab)
  pocket(tab, 10m)
  answer(tab, "20")
  fill_any_spare(tab)
  end_the_storm(tab)
  choose_marks(tab, 10)
  tab.click("Start pouring")
  expect tab.is_visible(check_both)
  tab.click("This bottle is short")
  tab.type("Bottle 1 really holds (mL)", "1000")
  tab.type("Spare A really holds (mL)", "300")
  expect read(tab, ".half-poured")
    == ["If any is already in the jug, pour it back into bottle 1, and measure both."]
  expect read(tab, "dialog button") == ["Cancel", "Adjust the mixture"]
  tab.click("Adjust the mixture")
  expect read(tab, ".amount") == ["2,600 mL"] and tab.is_visible("Start pouring")
}

test "a half-poured pair needs a possible level for its spare, and she's told if that's enough" {
  tab = at_the_first_pair()
  tab.click("This bottle is short")
  expect tab.is_disabled(already_poured)
  tab.type("Spare B really holds (mL)", "1001")
  expect tab.is_disabled(already_poured)
  expect read(tab, ".outcome") == ["That's more than a bottle holds."]
  for (holds, is_enough) in [("749", false), ("750", true)] {
    tab.type("Spare B really holds (mL)", holds)
    tab.click(already_poured)
    expect tab.has_text(css("[role=alertdialog]"), "you could cancel and carry on") == is_enough
    tab.press("escape")
  }
}

test "after a spill, what's left is planned by the marks" {
  tab = pouring_by_tens()
  for _ in 0..2 { _ = pour(tab) }
  tab.click("The jug spilled")
  expect tab.has_text(css("dialog"), "What's left would make 1,840\u{a0}mL.")
  tab.click("Start again")
  expect column(tab, ".shares", 2)[1] == "Used up by a spilled jug"
  expect column(tab, ".shares", 5) == ["940 mL", "0 mL", "1,000 mL"]
  expect read(tab, ".amount") == ["1,840 mL"]
  expect column(tab, ".shares", 6) == ["840 mL", "0 mL", "1,000 mL"]
}

test "a half-poured pair with no whole mark left is used up, and its spare is free" {
  tab = at_the_bench_with_spares()
  choose_marks(tab, 10)
  tab.click("Start pouring")
  expect pour(tab) == "From bottle 1, measure 130 mL"
  tab.click("This bottle is short")
  tab.type("Spare B really holds (mL)", "9")
  tab.click(already_poured)
  expect forecast(tab) == "1,890 mL, or 2,000 mL without bottle 1."
  tab.click("Start again")
  expect column(tab, ".shares", 2)[1] == "Used up by a spilled jug"
  tab.click("Start pouring")
  expect read(tab, ".spares small") == ["for 3", "empty"]
  expect pour(tab) == "From bottle 1, measure 870 mL"
  expect pour(tab) == "From bottle 3, measure 1,000 mL Then from spare A, measure 20 mL"
  expect read_record(tab)[1..] == [
    "A jug was spilled, and this sample was mixed from what was left in the bottles.",
    "Bottle 2, filled at 9:10 AM, is missing: it was used up by a spilled jug. "
      + "Its own share of the runoff is 50.0%.",
  ]
}
