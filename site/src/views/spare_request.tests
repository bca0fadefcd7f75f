import test_tabs { BrowserTab, css, open_tab, role, wait }
import ../steps {
  answer, at_the_outlet, column, end_the_storm, fill_any_spare, play_the_short_storm, pocket, read,
}

with test_tabs

fn asked(tab: BrowserTab) -> Text { read(tab, ".request h3").join("") }
fn could_mix(tab: BrowserTab) -> Text { read(tab, ".outlook strong")[0] }

test "each spare is asked for in turn, and adds to what she could mix" {
  tab = at_the_outlet(spares: "2")
  var seen = List<Text>(), advice = List<Text>()
  play_the_short_storm(tab, () => {
    (request, before) = (asked(tab), could_mix(tab))
    advice = read(tab, ".request p")
    fill_any_spare(tab)
    seen.push("{before}; {request}; {could_mix(tab)}")
    expect asked(tab) == ""
  })

  expect seen == [
    "0 mL; Fill spare A now; 0 mL",
    "937 mL; Fill spare B now; 2,187 mL",
    "1,925 mL; ; 1,925 mL",
    "2,181 mL; Refill spare A now; 3,000 mL",
  ]

  expect advice == [
    "Bottle 3 may not hold its share of what the lab wants. Spare A was bottle 1's, which can do "
      + "without it. Empty it, rinse it and refill it.",
  ]

  expect read(tab, ".outlook")
    == ["Ending at the last reading, you could mix 3,000 mL. The lab wants 3,000 mL."]
}

test "she's told when no spare can be freed, and has nothing to log" {
  tab = at_the_outlet(spares: "1")
  answer(tab, "10")
  fill_any_spare(tab)
  pocket(tab, 10m)
  answer(tab, "10")
  expect asked(tab) == "No spare can be freed" and tab.count(css(".request button")) == 0
}

test "an ignored request outlasts a reload, lapses after a first wait, and holds up no call" {
  tab = at_the_outlet(spares: "2")
  answer(tab, "5")
  pocket(tab, 9m)
  tab.reload()
  wait(58s)
  expect asked(tab) == "Fill spare A now"
  wait(2s)
  expect asked(tab) == "" and read(tab, ".call h2") == ["Fill bottle 2"]
}

test "a depth alone ends a request" {
  tab = at_the_outlet(spares: "2")
  answer(tab, "5")
  pocket(tab, 5m)
  expect asked(tab) == "Fill spare A now"
  answer(tab, "5")
  expect asked(tab) == "" and read(tab, ".call h2") == ["Bottle 2 is next"]
}

test "a smaller volume asks for fewer spares, and the crate can't lose one that's filled" {
  tab = at_the_outlet(spares: "2", wanted: "1000")
  var seen = List<Text>()
  play_the_short_storm(tab, () => {
    seen.push(asked(tab))
    fill_any_spare(tab)
  })

  expect seen == ["", "Fill spare A now", "", ""]
  end_the_storm(tab)
  expect tab.value("The lab wants (mL)") == "1000"
  expect column(tab, ".shares", 6) == ["42 mL", "500 mL", "0 mL", "458 mL"]
  tab.click("Set up")
  for (entry, kept) in [("0", "2"), ("7", "2"), ("1", "1")] {
    tab.type("Spares", entry)
    tab.press("enter")
    if entry == "0" {
      expect tab.has_text(role(:alert), "That would lose a filled spare")
    }

    tab.reload()
    tab.click("Set up")
    expect tab.value("Spares") == kept
  }
}

test "an overfull spare is refused, and a second tab sees one that's logged" {
  tab = at_the_outlet(spares: "2")
  answer(tab, "5")
  other = open_tab("/")
  tab.type("In the spare (mL)", "1001")
  tab.click("Log spare A")
  expect tab.has_text(role(:alert), "That's more than a bottle holds.")
  expect asked(other) == "Fill spare A now"
  tab.type("In the spare (mL)", "400")
  tab.double_click("Log spare A")
  expect asked(other) == "" and tab.count(role(:alert)) == 0
}

test "a spare isn't logged for a request that another tab has answered unheard" {
  tab = at_the_outlet(spares: "2")
  answer(tab, "5")
  asking = tab.stored(:unsent, "storm-sample")
  tab.type("In the spare (mL)", "400")
  tab.click("Log spare A")
  answered = tab.stored(:unsent, "storm-sample")
  tab.store(:unsent, "storm-sample", asking)
  tab.store(:unsent, "storm-sample", answered, is_heard: false)
  wait(1s)
  tab.click("Log spare A")
  expect tab.has_text(role(:alert), "That spare wasn't logged")
  expect tab.stored(:unsent, "storm-sample") == answered
}

test "with no spares, nothing is said of them while sampling" {
  tab = at_the_outlet()
  play_the_short_storm(tab, () => { expect not tab.screen().lower_ascii().contains("spare") })
  expect could_mix(tab) == "1,500 mL"
}
