// What the page tests have a technician do.
import test_tabs { BrowserTab, css, open_tab, wait }

pub fn add_row(tab: BrowserTab, depth: Str, flow: Str) {
  tab.type("Depth (cm)", depth)
  tab.type("Flow (L/s)", flow)
  tab.press("enter")
}

// Reads down one column, counted from 1, of the table in a section.
pub fn column(tab: BrowserTab, section: Str, number: Int) -> List<Text> {
  read(tab, "{section} tbody tr > :nth-child({number})").filter(text => not text.is_empty())
}

pub fn paste_table(tab: BrowserTab, text: Str) {
  tab.click("Paste a whole table")
  tab.type("A depth and a flow on each line", text)
  tab.click("Use this table")
}

// Opens the sampling screen at 9:00, with a table in which the flow is twice the depth.
pub fn at_the_outlet(bottles: Str = "12", spares: Str = "0", wanted: Str = "3000") -> BrowserTab {
  tab = open_tab("/")
  paste_table(tab, "0 0\n50 100")
  tab.type("Bottles", bottles)
  tab.type("Spares", spares)
  tab.type("The lab wants (mL)", wanted)
  tab.click("Go to sampling")
  tab
}

// Leaves the sampling screen to change one of the crate's fields, and comes back.
pub fn change_crate(tab: BrowserTab, field: Str, number: Str) {
  tab.click("Set up")
  tab.type(field, number)
  tab.click("Go to sampling")
}

// This is under Set up, and on the plan.
pub fn choose_marks(tab: BrowserTab, marks: Int) { tab.type("Cylinder's marks", "{marks}") }

// Logs whatever the form offers, which is a bottle if one is due.
pub fn answer(tab: BrowserTab, depth: Str) {
  tab.type("Water depth (cm)", depth)
  tab.press("enter")
}

// Browsers differ in the space that they put before AM.
pub fn read(tab: BrowserTab, selector: Str) -> List<Text> {
  tab.texts(css(selector)).map(text => text.replace("\u{202f}", " "))
}

// Lets time pass with the page hidden, which takes far fewer ticks.
pub fn pocket(tab: BrowserTab, time: Duration) {
  tab.hide()
  wait(time)
  tab.show()
}

// Logs 10 L/s at 9:00, 40 at 9:10, 20 with no bottle at 9:20, and 45 at 9:40, after missed calls.
// Those flows last for 5, 10, 15 and 10 minutes. The bottles' periods change at 9:05 and 9:25, so
// they stand for 3,000 L, 24,000 + 12,000 L, and 6,000 + 27,000 L, which is 72,000 L in all.
pub fn after_a_short_storm() -> BrowserTab {
  tab = at_the_outlet()
  play_the_short_storm(tab, () => {})
  tab
}

pub fn play_the_short_storm(tab: BrowserTab, after_each_reading: fn()) {
  answer(tab, "5")
  after_each_reading()
  pocket(tab, 10m)
  tab.type("In the bottle (mL)", "750")
  answer(tab, "20")
  after_each_reading()
  pocket(tab, 10m)
  tab.click("Depth only")
  answer(tab, "10")
  after_each_reading()
  pocket(tab, 20m)
  answer(tab, "22.5")
  after_each_reading()
}

// With two spares, bottle 2 ends up with B and bottle 3 with A, and both are full.
pub fn after_a_short_storm_with_spares() -> BrowserTab {
  tab = at_the_outlet(spares: "2")
  play_the_short_storm(tab, () => fill_any_spare(tab))
  tab
}

pub fn fill_any_spare(tab: BrowserTab) {
  if tab.count(css(".request button")) > 0 { tab.click(css(".request button")) }
}

pub fn end_the_storm(tab: BrowserTab) {
  tab.click("End the storm")
  tab.click("End at the last reading")
}

pub fn end_with_depth(tab: BrowserTab, depth: Str) {
  tab.click("End the storm")
  tab.type("Last depth (cm)", depth)
  tab.press("enter")
}

pub fn attributes(tab: BrowserTab, selector: Str, names: Str) -> Text {
  names.words().list().map(name => tab.attribute(css(selector), name) else "missing").join(" ")
}

// Ends that storm at 9:40. The second bottle has half of the flow and holds 750 mL, so the mixture
// is 1,500 mL, and the exact shares are 62.5, 750 and 687.5 mL.
pub fn at_the_bench() -> BrowserTab {
  tab = after_a_short_storm()
  end_the_storm(tab)
  tab
}

// The mixture is 3,000 mL, and the pours are 125, 750 + 750 and 1,000 + 375 mL.
pub fn at_the_bench_with_spares() -> BrowserTab {
  tab = after_a_short_storm_with_spares()
  end_the_storm(tab)
  tab
}

// Bottle 1 has been poured, and the step is 750 mL from bottle 2 and 750 mL from spare B.
pub fn at_the_first_pair() -> BrowserTab {
  tab = at_the_bench_with_spares()
  tab.click("Start pouring")
  _ = pour(tab)
  tab
}

// The pours are 60, 750 and 690 mL.
pub fn pouring_by_tens() -> BrowserTab {
  tab = at_the_bench()
  choose_marks(tab, 10)
  tab.click("Start pouring")
  tab
}

pub fn correct(tab: BrowserTab, number: Int, holds: Str) {
  tab.click("Correct bottle {number}")
  tab.type("It holds (mL)", holds)
  tab.click("Save")
}

// `name` is a bottle's or a spare's.
pub fn leave_out(tab: BrowserTab, name: Str) {
  tab.click("Correct {name}")
  tab.click("Leave it out of the mixture")
  tab.click("Save")
}

pub fn remove_bottle(tab: BrowserTab, number: Int) {
  tab.click("Correct bottle {number}")
  tab.click("Remove")
  tab.click("Remove it")
}

// Takes the step that's showing, and returns its instruction.
pub fn pour(tab: BrowserTab) -> Text {
  instruction = read(tab, ".bench h2, .bench .amount").join(" ")
  wait(1s)
  tab.click("Poured")
  instruction
}

// Takes back a step or a shortage, and returns the question that was asked first.
pub fn go_back(tab: BrowserTab) -> Text {
  tab.click("Back")
  question = read(tab, "dialog h2").join(" ")
  tab.click("Take it back")
  question
}

pub fn find_short(tab: BrowserTab, holds: Str) {
  tab.click("This bottle is short")
  tab.type("It really holds (mL)", holds)
}

// The pair in hand is bottle 2 and spare B.
pub fn find_pair_short(tab: BrowserTab, bottle: Str, spare: Str) {
  tab.click("This bottle is short")
  tab.type("Bottle 2 really holds (mL)", bottle)
  tab.type("Spare B really holds (mL)", spare)
}

pub fn spill_the_jug(tab: BrowserTab) {
  tab.click("The jug spilled")
  tab.click("Start again")
}

// Pours all that's left, and returns the amounts.
pub fn pour_the_rest(tab: BrowserTab) -> List<Text> {
  var amounts = List<Text>()
  while not tab.is_visible("The sample is mixed") {
    amounts.append(read(tab, ".bench .amount"))
    _ = pour(tab)
  }

  amounts
}

fn plain(text: Str) -> Text { text.replace("\u{202f}", " ").replace("\u{a0}", " ") }

// Downloads the record, and returns its rows with plain spaces.
pub fn download_rows(tab: BrowserTab) -> List<Text> {
  tab.click("Download the record")
  file = tab.downloads().last()?.text() else panic("the record was downloaded")
  plain(file).replace("\u{feff}", "").lines().map(row => Text(row))
}

// The file's writer quotes every cell of some rows.
pub fn unquoted(rows: [Text]) -> List<Text> { rows.map(row => row.replace(`"`, "")) }

// Returns what the record says that the sample stands for, and then each of its caveats. They have
// to be the same on the screen, in print and in the file.
pub fn read_record(tab: BrowserTab) -> List<Text> {
  stands_for = read(tab, ".headline p")[1].cut_text(" Swirl it").0
  lines = [Text(stands_for)] + read(tab, ".caveats li")

  // Outside its heading, the record has only the amount and that sentence, so no warning can be
  // missing from the file by being somewhere else.
  expect tab.count(css(".screen p:not(hgroup p, table p), .screen .alert:not(.caveats)")) == 2
  tab.set_printing(true)
  printed = plain(tab.screen())
  expect lines.all(line => printed.contains(line)) and not printed.contains("Download the record")
  tab.set_printing(false)

  rows = download_rows(tab)
  expect rows[1].ends_with(",\"{stands_for}\"")
  caveats = unquoted(rows).filter_map(row => row.strip_prefix("Caveat,").map(it => Text(it)))
  expect caveats == lines[1..]
  lines
}

pub fn play_a_practice(tab: BrowserTab) {
  tab.click("Try a practice storm")
  tab.click("Play the rest")
  wait(10s)
  tab.click("Go to mixing")
}

// Opens the page on what an earlier version saved.
pub fn open_saved(saved: Str) -> BrowserTab {
  tab = open_tab("/")
  tab.store(:unsent, "storm-sample", saved)
  tab.reload()
  tab
}
