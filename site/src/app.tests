import test_tabs { BrowserTab, css, open_blank_tab, open_tab, role, wait }
import ./steps {
  answer, at_the_outlet, download_rows, end_with_depth, paste_table, play_a_practice, pour,
}

with test_tabs

fn keeps_ml_with_its_number(tab: BrowserTab) -> Bool {
  every digit in 0..=9 { not tab.has_text(css("main"), "{digit} mL") }
}

test "every screen fits a small phone, with no line break before mL" {
  tab = open_tab("/")
  tab.resize(340, 700)
  expect not tab.overflows_horizontally(css("html"))
  play_a_practice(tab)
  for button in ["Set up", "Sample", "Mix", "Start pouring"] {
    tab.click(button)
    expect not tab.overflows_horizontally(css("html")) and keeps_ml_with_its_number(tab)
  }

  for _ in 0..12 { _ = pour(tab) }
  expect keeps_ml_with_its_number(tab) and tab.has_text(css("main"), "0\u{a0}mL")
  expect not tab.overflows_horizontally(css(".headline"))
  expect tab.is_visible("The sample is mixed") and not tab.overflows_horizontally(css("html"))
}

fn is_boxed(tab: BrowserTab) -> Bool { tab.count(css("[role=tabpanel]:focus-visible")) > 0 }

test "logging a depth with Enter doesn't outline the screen, though tabbing to it does" {
  tab = at_the_outlet()
  answer(tab, "5")
  expect not is_boxed(tab)
  tab.press_in(role(:tab, "Sample"), "tab")
  expect is_boxed(tab)

  wait(1s)
  end_with_depth(tab, "5")
  expect tab.is_visible("Start pouring") and not is_boxed(tab)
}

test "saved pours that don't add up are refused, and the page says so" {
  tab = open_tab("/")
  play_a_practice(tab)
  tab.click("Start pouring")
  saved = tab.stored(:unsent, "storm-sample") else panic("the pouring was saved")
  tab.store(:unsent, "storm-sample", saved.replace(`"total":3000`, `"total":2999`))

  // A tab that's open keeps the last state that it could read.
  expect tab.texts(css(".jug figcaption")) == ["0 mL of 3,000 mL"]
  tab.reload()
  expect tab.has_text(role(:alert), "can't be read") and not tab.is_visible("Poured")
}

test "pressing things at random breaks nothing" {
  // Forty steps follow a whole practice, so on a slow machine this could pass 30 seconds.
  set_time_limit(120s)
  tab = open_tab("/")
  play_a_practice(tab)
  tab.click(each("Sample", "Mix", "Start pouring"))
  tab.run_random_steps(40)
}

// There, the tests begin at 11 PM on March 1, though the date in UTC doesn't change for 15 hours.
fn open_late_at_night() -> BrowserTab {
  tab = open_blank_tab()
  tab.set_time_zone("Pacific/Kiritimati")
  tab.visit("/")
  tab
}

// The text has times after midnight, and each has its date, or ends a period whose start has.
fn dates_the_morning(text: Str) -> Bool {
  plain = text.replace("\u{202f}", " ")
  plain.contains(" AM") and plain.lines().all(line => {
    pieces = line.split_text(" AM").list()
    pieces[..pieces.size - 1].all(piece => piece.contains("Mar 2,") or piece.starts_with(" – "))
  })
}

test "every screen of an overnight storm, and its file, gives the date after midnight" {
  var tab = open_late_at_night()
  paste_table(tab, "0 0\n50 100")
  tab.type("Bottles", "3")
  tab.type("First wait (min)", "90")
  tab.click("Go to sampling")
  answer(tab, "5")
  expect dates_the_morning(tab.screen())
  for time in [90m, 3h, 48h] {
    tab.close()
    wait(time)
    tab = open_late_at_night()
    if time < 48h { answer(tab, "5") }
  }

  tab.click("End the storm")
  expect dates_the_morning(tab.texts(role(:dialog))[0])
  tab.click("End at the last reading")
  for screen in ["Sample", "Mix"] {
    tab.click(screen)
    expect dates_the_morning(tab.screen())
  }

  tab.click("Start pouring")
  for _ in 0..3 { _ = pour(tab) }
  expect dates_the_morning(tab.screen()) and dates_the_morning(download_rows(tab).join("\n"))
}
