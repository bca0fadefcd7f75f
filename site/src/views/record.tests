import test_tabs { BrowserTab, css, open_tab, wait }
import ../steps {
  after_a_short_storm, answer, at_the_bench, at_the_bench_with_spares, at_the_outlet, choose_marks,
  column, correct, download_rows, end_the_storm, end_with_depth, fill_any_spare, find_pair_short,
  find_short, go_back, leave_out, open_saved, play_the_short_storm, pocket, pour, pour_the_rest,
  read, read_record, spill_the_jug, unquoted,
}

with test_tabs

// Plans pours of 50, 600 and 550 mL, and finds that the second bottle holds less.
fn mixed_with_second_bottle_at(holds: Str) -> BrowserTab {
  tab = at_the_bench()
  tab.type("The lab wants (mL)", "1200")
  tab.click("Start pouring")
  _ = pour(tab)
  find_short(tab, holds)
  tab.click("Adjust the mixture")
  _ = pour_the_rest(tab)
  tab
}

test "the record has every step, on the screen and in the file" {
  tab = mixed_with_second_bottle_at("360")
  tab.click("Set up")
  tab.type("Outlet's name, for the record", "Alder St, east")
  tab.click("Mix")
  expect read(tab, ".record hgroup > *") == ["Alder St, east", "Mar 1, 2027, 9:00 AM – 9:40 AM"]
  expect column(tab, ".record", 1) == ["Bottle 1", "Poured off", "Bottle 2", "Bottle 3"]
  expect column(tab, ".record", 4) == ["50 mL", "-20 mL", "360 mL", "330 mL"]
  expect column(tab, ".record", 5) == ["50 mL", "30 mL", "390 mL", "720 mL"]

  rows = download_rows(tab)
  expect tab.downloads()[0].name == "storm-sample-2027-03-01.csv"
  expect rows == [
    `Outlet,"Alder St, east"`,
    `Mixture (mL),720,"It stands for all of the storm's 72,000 L of runoff."`,
    ",",
    "Pour,Stands for,Share of flow,Poured (mL),In the jug (mL)",
    "Bottle 1,9:00 AM – 9:05 AM,4.2%,50,50",
    `"Poured off","","","-20","30"`,
    "Bottle 2,9:05 AM – 9:25 AM,50.0%,360,390",
    "Bottle 3,9:25 AM – 9:40 AM,45.8%,330,720",
    ",",
    "Read at,Bottle,Depth (cm),Flow (L/s),Logged (mL),Remarks",
    `"Mar 1, 2027, 9:00:00 AM",1,5.00,10.000,1000,`,
    `"Mar 1, 2027, 9:10:00 AM",2,20.00,40.000,750,`,
    `"Mar 1, 2027, 9:20:00 AM",,10.00,20.000,,`,
    `"Mar 1, 2027, 9:40:00 AM",3,22.50,45.000,1000,After 2 missed calls.`,
    ",",
    "Table depth (cm),Table flow (L/s)",
    "0.00,0.000",
    "50.00,100.000",
  ]
}

test "the record owns up to a spilled bottle, and a new storm keeps the table" {
  tab = mixed_with_second_bottle_at("0")
  expect read(tab, ".amount") == ["600 mL"]
  expect read(tab, ".headline p")[1].starts_with("It stands for only 50.0% of the storm's 72,000 L")
  tab.click("Start a new storm")
  tab.click("Clear it")
  expect column(tab, ".rating", 1) == ["0 cm", "50 cm"]
  tab.click("Go to sampling")
  expect read(tab, ".call h2") == ["Fill bottle 1"] and tab.is_visible("Nothing is logged yet.")
}

test "Back names each thing that it takes back, from the record to the plan" {
  tab = mixed_with_second_bottle_at("360")
  expect List.filled_by(5, _ => go_back(tab)) == [
    "Take back the 330 mL from bottle 3?",
    "Take back the 360 mL from bottle 2?",
    "Take back pouring off 20 mL?",
    "Take back bottle 2's shortage?",
    "Take back the 50 mL from bottle 1?",
  ]

  tab.click("Back")
  expect column(tab, ".shares", 6) == ["50 mL", "600 mL", "550 mL"]
}

test "the record of a storm that lasted 24 h 40 min doesn't read as 40 minutes" {
  first = at_the_outlet()
  answer(first, "5")
  first.close()
  wait(24h + 40m)
  tab = open_tab("/")
  answer(tab, "5")
  end_the_storm(tab)
  tab.click("Start pouring")
  for _ in 0..2 { _ = pour(tab) }
  expect read(tab, ".record hgroup p") == ["Mar 1, 2027, 9:00 AM – Mar 2, 9:40 AM"]
  expect column(tab, ".record", 2) == ["9:00 AM – 9:20 PM", "9:20 PM – Mar 2, 9:40 AM"]
}

test "a sample that lacks a tiny bottle stands for over 99.9%, and not for only 100.0%" {
  tab = at_the_outlet()
  answer(tab, "20")
  for depth in ["0.01", "20"] {
    pocket(tab, 10m)
    answer(tab, depth)
  }

  end_the_storm(tab)
  expect column(tab, ".shares", 4) == ["50.0%", "under 0.1%", "50.0%"]
  expect column(tab, ".shares", 6) == ["1,000 mL", "1 mL", "1,000 mL"]
  tab.click("Start pouring")
  _ = pour(tab)
  find_short(tab, "0")
  tab.click("Adjust the mixture")
  _ = pour(tab)
  expect read(tab, ".amount") == ["2,000 mL"]
  expect read_record(tab) == [
    "It stands for over 99.9% of the storm's 24,012 L of runoff.",
    "Bottle 2, filled at 9:10 AM, is missing: it was dropped while pouring. "
      + "Its own share of the runoff is under 0.1%.",
  ]
}

test "the record of a mixture that went as planned has no caveat" {
  tab = at_the_bench()
  tab.click("Start pouring")
  expect pour_the_rest(tab) == ["63 mL", "750 mL", "687 mL"]
  expect read_record(tab) == ["It stands for all of the storm's 72,000 L of runoff."]
}

test "the record names a lost bottle, and says that its neighbors stand in" {
  tab = at_the_bench()
  correct(tab, 2, "0")
  tab.click("Start pouring")
  expect pour_the_rest(tab) == ["846 mL", "1,000 mL"]
  expect read_record(tab) == [
    "With neighbors standing in for bottle 2, it stands for the storm's 72,000 L of runoff.",
    "Bottle 2, filled at 9:10 AM, is missing: it was lost. Its own share of the runoff is 50.0%.",
  ]
}

test "the record names a bottle that was left out" {
  tab = at_the_bench()
  leave_out(tab, "bottle 1")
  tab.click("Start pouring")
  expect pour_the_rest(tab) == ["750 mL", "634 mL"]
  expect read_record(tab) == [
    "With neighbors standing in for bottle 1, it stands for the storm's 72,000 L of runoff.",
    "Bottle 1, filled at 9:00 AM, is missing: it was left out. Its own share of the runoff is 4.2%.",
  ]
}

test "the record tells of a spilled jug, and of the bottle that it used up, after a reload" {
  tab = at_the_bench()
  tab.click("Start pouring")
  for _ in 0..2 { _ = pour(tab) }
  spill_the_jug(tab)
  tab.reload()
  tab.click("Start pouring")
  expect pour_the_rest(tab) == ["846 mL", "1,000 mL"]
  expect read_record(tab) == [
    "With neighbors standing in for bottle 2, it stands for the storm's 72,000 L of runoff.",
    "A jug was spilled, and this sample was mixed from what was left in the bottles.",
    "Bottle 2, filled at 9:10 AM, is missing: it was used up by a spilled jug. "
      + "Its own share of the runoff is 50.0%.",
  ]
}

// An earlier version saved this, after a spill had used up bottle 2, and bottle 3 was then dropped.
const saved_before_spills_were_kept: Str = embed "saved_before_spills_were_kept.json"

test "a storm that was saved before spills were kept opens, and its record names each bottle" {
  tab = open_saved(saved_before_spills_were_kept)
  expect read(tab, ".amount") == ["846 mL"]
  expect read_record(tab) == [
    "With neighbors standing in for bottle 2, it stands for only 45.8% of the storm's 72,000 L of runoff.",
    "Bottle 2, filled at 9:10 AM, is missing: it was lost. Its own share of the runoff is 50.0%.",
    "Bottle 3, filled at 9:40 AM, is missing: it was dropped while pouring. "
      + "Its own share of the runoff is 45.8%.",
  ]
}

test "the screen, the print and the file all give what came from each spare" {
  tab = at_the_bench_with_spares()
  tab.click("Start pouring")
  _ = pour_the_rest(tab)
  for is_printing in [true, false] {
    tab.set_printing(is_printing)
    expect column(tab, ".record", 1) == ["Bottle 1", "Bottle 2", "Spare B", "Bottle 3", "Spare A"]
    expect column(tab, ".record", 4) == ["125 mL", "750 mL", "750 mL", "1,000 mL", "375 mL"]
    expect column(tab, ".record", 5) == ["125 mL", "875 mL", "1,625 mL", "2,625 mL", "3,000 mL"]
  }

  expect download_rows(tab)[4..15] == [
    "Bottle 1,9:00 AM – 9:05 AM,4.2%,125,125",
    "Bottle 2,9:05 AM – 9:25 AM,50.0%,750,875",
    "Spare B,With bottle 2,,750,1625",
    "Bottle 3,9:25 AM – 9:40 AM,45.8%,1000,2625",
    "Spare A,With bottle 3,,375,3000",
    ",",
    "Read at,Bottle,Depth (cm),Flow (L/s),Logged (mL),Remarks",
    `"Mar 1, 2027, 9:00:00 AM",1,5.00,10.000,1000,`,
    `"Mar 1, 2027, 9:10:00 AM","2","20.00","40.000","750","Spare B holds 1,000 mL."`,
    `"Mar 1, 2027, 9:20:00 AM",,10.00,20.000,,`,
    `"Mar 1, 2027, 9:40:00 AM","3","22.50","45.000","1000",`
      + `"After 2 missed calls. Spare A holds 1,000 mL."`,
  ]
}

test "the screen, the print and the file all give the marks, and the amounts that fall on them" {
  tab = at_the_bench_with_spares()
  choose_marks(tab, 10)
  tab.click("Start pouring")
  _ = pour_the_rest(tab)
  for is_printing in [true, false] {
    tab.set_printing(is_printing)
    expect tab.is_visible("Measured in a cylinder with 10\u{a0}mL marks.")
    expect column(tab, ".record", 4) == ["130 mL", "750 mL", "750 mL", "1,000 mL", "370 mL"]
  }

  rows = unquoted(download_rows(tab))
  expect rows[2] == "Marks,Measured in a cylinder with 10 mL marks."
  expect rows[5..10].map(row => Text(row.split(',').list()[3]))
    == ["130", "750", "750", "1000", "370"]
}

test "a pour that's rounded to 0 mL isn't missing, and 1 mL marks aren't mentioned" {
  (marks, total, second) = each((10, "2,000 mL", "0 mL"), (1, "2,001 mL", "1 mL"))
  tab = at_the_outlet()
  answer(tab, "20")
  for depth in ["0.01", "20"] {
    pocket(tab, 10m)
    answer(tab, depth)
  }

  end_the_storm(tab)
  choose_marks(tab, marks)
  tab.click("Start pouring")
  _ = pour_the_rest(tab)
  expect read(tab, ".amount") == [total]
  expect column(tab, ".record", 4) == ["1,000 mL", second, "1,000 mL"]
  expect read_record(tab) == ["It stands for all of the storm's 24,012 L of runoff."]
  expect tab.has_text(css("main"), "marks") == (marks > 1)
  expect download_rows(tab).any(row => row.contains(" marks")) == (marks > 1)
}

const peak_warning = "The water rose above the flow table, so the peak's share may be too small."

fn times_shown(tab: BrowserTab, sentence: Str) -> Int {
  tab.screen().split_text(sentence).list().size - 1
}

test "the screen, the print and the file each warn once of a peak above the table" {
  (depth, times) = each(("60", 1), ("50", 0))
  tab = at_the_bench()
  choose_marks(tab, 10)
  tab.click("Correct bottle 3")
  tab.type("Depth (cm)", depth)
  tab.click("Save")
  tab.click("Start pouring")
  _ = pour_the_rest(tab)
  for is_printing in [true, false] {
    tab.set_printing(is_printing)
    expect times_shown(tab, peak_warning) == times
  }

  expect read_record(tab)[1..] == List.filled(times, Text(peak_warning))
}

test "the screen, the print and the file give the level of a bottle that gave more than was logged" {
  tab = at_the_bench_with_spares()
  choose_marks(tab, 10)
  tab.click("Start pouring")
  _ = pour(tab)
  find_pair_short(tab, "1000", "600")
  tab.click("Use these levels")
  expect pour_the_rest(tab) == ["1,000 mL", "500 mL", "1,000 mL", "370 mL"]
  expect read(tab, ".amount") == ["3,000 mL"]
  expect read_record(tab)[1..]
    == ["Bottle 2 was measured at 1,000 mL, though it was logged at 750 mL."]
}

test "a spare that gave more than was logged is the record's only caveat" {
  tab = at_the_outlet(spares: "2")
  play_the_short_storm(tab, () => {
    if tab.is_visible("Log spare B") { tab.type("In the spare (mL)", "600") }
    fill_any_spare(tab)
  })

  end_the_storm(tab)
  choose_marks(tab, 10)
  expect read(tab, ".amount") == ["2,700 mL"]
  tab.click("Start pouring")
  expect pour(tab) == "From bottle 1, measure 110 mL"
  find_pair_short(tab, "500", "900")
  tab.click("Use these levels")
  expect pour_the_rest(tab) == ["500 mL", "850 mL", "1,000 mL", "240 mL"]
  expect read(tab, ".amount") == ["2,700 mL"]
  expect read_record(tab)[1..]
    == ["Spare B was measured at 900 mL, though it was logged at 600 mL."]
}

test "the running totals go down where some was poured off, and that's no caveat" {
  tab = at_the_bench_with_spares()
  choose_marks(tab, 10)
  tab.click("Start pouring")
  for _ in 0..2 { _ = pour(tab) }
  tab.click("This bottle is short")
  tab.type("Bottle 3 really holds (mL)", "1000")
  tab.type("Spare A really holds (mL)", "100")
  tab.click("Adjust the mixture")
  expect read(tab, ".jug figcaption") == ["1,630 mL of 2,400 mL"]
  expect pour(tab) == "From the jug, pour off 330 mL"
  expect pour_the_rest(tab) == ["1,000 mL", "100 mL"]
  expect column(tab, ".record", 5)
    == ["130 mL", "880 mL", "1,630 mL", "1,300 mL", "2,300 mL", "2,400 mL"]
  expect read_record(tab) == ["It stands for all of the storm's 72,000 L of runoff."]
}

test "the caveats are a spill, a missing bottle, the peak and a long gap, in that order" {
  set_time_limit(120s)  // The page ticks through more than an hour, which is slow.
  tab = after_a_short_storm()
  correct(tab, 2, "0")
  tab.click("Correct bottle 3")
  tab.type("Depth (cm)", "60")
  tab.click("Save")
  pocket(tab, 61m)
  end_with_depth(tab, "0")
  choose_marks(tab, 10)
  tab.click("Start pouring")
  expect pour(tab) == "From bottle 1, measure 130 mL"
  spill_the_jug(tab)
  expect read(tab, ".amount") == ["1,120 mL"]
  tab.click("Start pouring")
  expect pour_the_rest(tab) == ["130 mL", "990 mL"]
  expect read_record(tab)[1..] == [
    "A jug was spilled, and this sample was mixed from what was left in the bottles.",
    "Bottle 2, filled at 9:10 AM, is missing: it was lost. Its own share of the runoff is 12.5%.",
    peak_warning,
    "There's a long gap between readings, from 9:40 AM to 10:41 AM, with 63.5% of the runoff.",
  ]
}

test "other units relabel the record and the file, and change no pour" {
  tab = at_the_bench()
  choose_marks(tab, 10)
  tab.click("Set up")
  tab.type("The table's units", "in and gpm")
  tab.click("Mix")
  tab.click("Start pouring")
  expect pour_the_rest(tab) == ["60 mL", "750 mL", "690 mL"]
  expect read_record(tab) == ["It stands for all of the storm's 1,200 gal of runoff."]
  expect download_rows(tab).has("Read at,Bottle,Depth (in),Flow (gpm),Logged (mL),Remarks")
}
