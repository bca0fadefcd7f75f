import test_tabs { css, wait }
import ./steps { answer, at_the_outlet, change_crate, end_the_storm, pocket }

with test_tabs

test "a call shows in the title and on the tab until it's answered, on any screen" {
  tab = at_the_outlet()
  answer(tab, "5")
  tab.click("Set up")
  expect tab.title() == "Storm Sample Bottle Guide" and tab.count(css(".calling")) == 0
  pocket(tab, 10m)
  expect tab.title() == "Fill bottle 2 · Storm Sample Bottle Guide"
  expect tab.texts(css(".calling")) == ["Sample"]
  tab.click("Sample")
  answer(tab, "5")
  expect tab.title() == "Storm Sample Bottle Guide"
}

test "after a reload, the page asks for the tap that lets it ring" {
  tab = at_the_outlet()
  answer(tab, "5")
  tab.reload()
  tab.click("Tap to let the chime ring")
  expect not tab.is_visible("Tap to let the chime ring")
  tab.click("Chime")
  expect tab.attribute("Chime", "aria-pressed") == "false"
}

data Ear {}

Ear is Chime {
  fn ring(self) {}
}

fn rings_during(steps: fn()) -> Int {
  before = Chime.ring.calls.size
  steps()
  Chime.ring.calls.size - before
}

test "a call chimes twice a minute until it's answered, unless that's off" with Chime = Ear {} {
  tab = at_the_outlet()
  answer(tab, "5")
  expect rings_during(() => pocket(tab, 9m + 50s)) == 0
  expect rings_during(() => pocket(tab, 90s)) == 3
  answer(tab, "5")
  expect rings_during(() => pocket(tab, 9m)) == 0
  tab.click("Chime")
  expect rings_during(() => pocket(tab, 2m)) == 0 and tab.is_visible("Fill bottle 3")
}

test "the call after a missed one chimes too" with Chime = Ear {} {
  tab = at_the_outlet()
  answer(tab, "5")
  pocket(tab, 19m)
  expect rings_during(() => pocket(tab, 80s)) == 1
  expect tab.has_text(css(".advice"), "1 call was missed.")
}

test "a call of any kind chimes in every first wait until it's answered" with Chime = Ear {} {
  tab = at_the_outlet(bottles: "3")
  change_crate(tab, "First wait (min)", "6")

  // The calls are for a bottle, for one after a doubled wait, and for a depth once the crate is
  // used.
  (filled, due_in) = each((1, 6m), (2, 12m), (3, 12m))
  for number in 1..=filled {
    wait(1s)
    tab.click("With bottle {number}")
    answer(tab, "5")
  }

  expect rings_during(() => pocket(tab, due_in - 5s)) == 0
  for _ in 0..3 { expect rings_during(() => pocket(tab, 6m)) > 0 }
  end_the_storm(tab)
  expect rings_during(() => pocket(tab, 7m)) == 0
}
