import test_tabs { open_tab, role, wait }
import ../steps {
  at_the_bench, at_the_bench_with_spares, attributes, go_back, open_saved, pour, pour_the_rest,
  read,
}

with test_tabs

test "the pours come one at a time, outlast a reload, and fill the jug exactly" {
  tab = at_the_bench()
  tab.click("Start pouring")
  expect read(tab, ".headline p")[1].ends_with("About 937 mL will be left.")
  expect pour(tab) == "From bottle 1, measure 63 mL"
  tab.reload()
  expect read(tab, ".crate span") == ["✓", "750", "687"]
  expect read(tab, ".headline p")[1].ends_with("This takes all of it.")
  expect pour(tab) == "From bottle 2, measure 750 mL"
  expect read(tab, ".jug figcaption") == ["813 mL of 1,500 mL"]
  expect attributes(tab, ".layer.tone-2 rect", "y height") == "148.44 90"
  expect attributes(tab, ".goal", "y1") == "66"
  expect attributes(tab, ".crate .tone-2 .rest", "height") == "0"
  expect pour(tab) == "From bottle 3, measure 687 mL"
  expect tab.is_visible("The sample is mixed")
  expect read(tab, ".jug figcaption") == ["1,500 mL of 1,500 mL"]
}

test "a double tap takes one step, and Back leads to the plan" {
  tab = at_the_bench()
  tab.click("Start pouring")
  wait(1s)
  tab.double_click("Poured")
  wait(300ms)
  tab.click("Poured")
  expect read(tab, ".crate span") == ["✓", "750", "687"]
  _ = go_back(tab)
  expect read(tab, ".crate span") == ["63", "750", "687"]
  tab.click("Back")
  expect tab.is_visible("Start pouring")
}

test "a second tab follows the pouring, and can't change what it's based on" {
  tab = at_the_bench()
  other = open_tab("/")
  tab.click("Start pouring")
  _ = pour(tab)
  expect pour(other) == "From bottle 2, measure 750 mL"
  expect read(tab, ".crate span") == ["✓", "✓", "687"]
  other.click("Sample")
  expect other.is_disabled("Correct bottle 3")
  other.click("Set up")
  expect other.is_disabled("Add row") and other.is_disabled("Bottles")
}

test "Back doesn't take back a pour that this tab hasn't heard of from another tab" {
  tab = at_the_bench()
  tab.click("Start pouring")
  _ = pour(tab)
  after_one = tab.stored(:unsent, "storm-sample")
  _ = pour(tab)
  after_two = tab.stored(:unsent, "storm-sample")
  tab.store(:unsent, "storm-sample", after_one)
  expect read(tab, ".crate span") == ["✓", "750", "687"]
  tab.store(:unsent, "storm-sample", after_two, is_heard: false)
  _ = go_back(tab)
  expect read(tab, ".crate span") == ["✓", "✓", "687"]
}

test "a double tap on Back doesn't have a bottle poured twice" {
  tab = at_the_bench()
  tab.click("Start pouring")
  _ = pour(tab)
  _ = pour(tab)
  wait(1s)
  tab.double_click("Back")
  expect read(tab, ".crate span")[0] == "✓"
}

test "Back doesn't count on a bottle's water again without asking if it was poured" {
  tab = at_the_bench()
  tab.click("Start pouring")
  _ = pour(tab)
  _ = pour(tab)
  tab.click("Back")
  expect read(tab, ".crate span") == ["✓", "✓", "687"]
  expect tab.has_text(role(:dialog), "Take back the 750\u{a0}mL from bottle 2?")
  tab.click("Cancel")
  expect read(tab, ".crate span") == ["✓", "✓", "687"]
}

test "a pair is poured in one step, which gives both amounts" {
  tab = at_the_bench_with_spares()
  tab.click("Start pouring")
  expect pour(tab) == "From bottle 1, measure 125 mL"
  expect read(tab, ".crate span") == ["✓", "750", "1000", "375", "750"]
  expect read(tab, ".crate [aria-current=true] text") == ["2", "B"]
  expect read(tab, ".headline p:not(.amount)").map(text => text.cut_text("too. ").1 else text) == [
    "Check both levels before adding either to the jug.",
    "This takes all of it.",
    "About 250 mL will be left.",
  ]
  expect pour(tab) == "From bottle 2, measure 750 mL Then from spare B, measure 750 mL"
  expect attributes(tab, ".spares li:nth-child(2) .rest", "height") == "12"
  expect read(tab, ".jug figcaption") == ["1,625 mL of 3,000 mL"]
  expect pour(tab) == "From bottle 3, measure 1,000 mL Then from spare A, measure 375 mL"
  expect go_back(tab) == "Take back the 1,000 mL from bottle 3 and 375 mL from spare A?"
}

// An earlier version saved this, after bottle 1 was poured and bottle 2 was found to hold 360 mL.
const saved_before_spares: Str = embed "saved_before_spares.json"

test "a pouring that was saved before there were spares goes on, and goes back, as it did" {
  tab = open_saved(saved_before_spares)
  expect pour_the_rest(tab) == ["33 mL", "360 mL", "330 mL"]
  for _ in 0..4 { _ = go_back(tab) }
  expect pour_the_rest(tab) == ["750 mL", "687 mL"]
  tab.click("Set up")
  expect tab.value("Spares") == "0"
}

// An earlier version saved this, after bottle 1 was poured and bottle 2's pair was measured again.
const saved_before_marks: Str = embed "saved_before_marks.json"

test "a pouring that was saved before there were marks goes on to the milliliter" {
  tab = open_saved(saved_before_marks)
  expect pour_the_rest(tab) == ["603 mL", "897 mL", "1,000 mL", "375 mL"]
  tab.click("Set up")
  expect tab.value("Cylinder's marks") == "1"
}
