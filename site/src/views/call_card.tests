import test_tabs { BrowserTab, open_tab, wait }
import ../steps {
  answer, at_the_outlet, change_crate, column, download_rows, end_the_storm, end_with_depth, pocket,
  pour_the_rest, read,
}

with test_tabs

test "sampling waits for a flow table" {
  tab = open_tab("/")
  expect tab.is_disabled("Go to sampling")
  tab.click("Sample")
  expect tab.is_visible("The flow table comes first")
}

test "each bottle is counted down and called, further apart as they run low" {
  tab = at_the_outlet(bottles: "3")
  expect read(tab, ".call h2") == ["Fill bottle 1"]
  answer(tab, "5")
  expect read(tab, ".call > *") == ["Bottle 2 is next", "10:00", "It's due at 9:10 AM."]
  pocket(tab, 9m)
  wait(55s)
  expect read(tab, "[role=timer]") == ["0:05"] and tab.is_visible("Log bottle 2")
  wait(5s)
  expect read(tab, ".call > *") == ["Fill bottle 2", "Fill it, cap it, and type the depth."]
  answer(tab, "5")
  expect read(tab, ".advice") == ["It's due at 9:30 AM. With 1 left, the wait is now 20 min."]
  pocket(tab, 23m)
  expect read(tab, ".advice") == ["It was due 3 min ago. A late bottle still counts."]
  answer(tab, "5")
  expect read(tab, ".call > *")[..2] == ["A depth is next", "20:00"]
  expect read(tab, ".call-card form button") == ["Log the depth"]
}

test "calls that pass while the page is closed, or are skipped, use no bottles" {
  first = at_the_outlet()
  answer(first, "5")
  first.close()
  wait(35m)
  tab = open_tab("/")
  expect read(tab, ".call h2") == ["Fill bottle 2"]
  expect read(tab, ".advice")[0].starts_with("2 calls were missed.")
  tab.click("Skip this call")
  expect read(tab, ".call > *")
    == ["Bottle 2 is next", "10:00", "It's due at 9:45 AM. The skipped call used no bottle."]
}

// Logs the bottle that's called, and returns what the call, the log and the file say of missed
// calls.
fn fill_and_count_missed(tab: BrowserTab) -> List<Text> {
  advice = read(tab, ".advice")[0]
  answer(tab, "5")
  tab.reload()
  remarks = column(tab, ".log", 6).join(" ")
  end_the_storm(tab)
  tab.click("Start pouring")
  _ = pour_the_rest(tab)
  rows = download_rows(tab)
  row = rows.first_where(it => it.contains(",2,5.00,"))
  [advice, remarks, Text(row?.cut_last(',').1 else panic("the file has bottle 2"))]
}

const none_missed: List<Text> = ["Fill it, cap it, and type the depth.", "", ""]

const two_missed: List<Text> = [
  "2 calls were missed. Fill just one bottle: the shares allow for the gap.",
  "After 2 missed calls.",
  "After 2 missed calls.",
]

test "missed calls are counted from when the storm is resumed" {
  set_time_limit(120s)  // The page ticks through more than an hour, which is slow.
  delay = each(0m, 21m)
  tab = at_the_outlet()
  answer(tab, "5")
  pocket(tab, 9m)
  end_with_depth(tab, "4")
  pocket(tab, 46m)
  tab.click("Sample")
  tab.click("Resume sampling")
  tab.reload()
  pocket(tab, delay)
  expect fill_and_count_missed(tab) == if delay == 0m { none_missed } else { two_missed }
}

test "a shorter wait doesn't make missed calls of the time before it" {
  tab = at_the_outlet()
  for (minutes, time) in [("60", 35m), ("10", 0m)] {
    change_crate(tab, "First wait (min)", minutes)
    if time > 0m { answer(tab, "5") }
    pocket(tab, time)
  }

  expect fill_and_count_missed(tab) == none_missed
}

test "missed calls are counted from when bottles are added to a crate that was used up" {
  set_time_limit(120s)  // The page ticks through more than an hour, which is slow.
  tab = at_the_outlet(bottles: "3")
  for time in [10m, 20m, 90m] {
    answer(tab, "5")
    pocket(tab, time)
  }

  change_crate(tab, "Bottles", "5")
  expect read(tab, ".call > *") == ["Fill bottle 4", none_missed[0]]
  pocket(tab, 41m)
  tab.reload()
  expect read(tab, ".advice") == two_missed[..1]
  answer(tab, "5")
  expect column(tab, ".log", 6) == ["After 2 missed calls."]
}
