import test_tabs { BrowserTab, open_tab, wait }
import ../steps { answer, at_the_outlet, column, pocket, read }

with test_tabs

fn latest_logged(tab: BrowserTab) -> Text { column(tab, ".log", 2)[0] }

fn after_bottle_1() -> BrowserTab {
  tab = at_the_outlet()
  answer(tab, "5")
  tab
}

test "a refused depth that's retyped as a bottle comes near is still a depth alone" {
  set_time_limit(120s)
  tab = after_bottle_1()
  pocket(tab, 5m)
  tab.click("Depth only")
  answer(tab, "3.125")
  pocket(tab, 4m + 40s)
  if each(false, true) { tab.type("Water depth (cm)", "") }
  answer(tab, "3.13")
  expect latest_logged(tab) == "Depth only"
  wait(20s)
  expect read(tab, ".call h2") == ["Fill bottle 2"] and tab.is_visible("Log bottle 2")
}

test "a tap on Depth only holds if it's just before a bottle comes near" {
  set_time_limit(120s)
  tab = after_bottle_1()
  pocket(tab, 9m + 20s)
  tab.click("Depth only")
  wait(15s)
  answer(tab, "20")
  expect latest_logged(tab) == "Depth only"
  wait(25s)
  expect read(tab, ".call h2") == ["Fill bottle 2"] and tab.is_visible("Log bottle 2")
}

test "a tap on Depth only doesn't hold if it's more than two minutes before" {
  set_time_limit(120s)
  (tapped, button) =
    each((5m, "Log bottle 2"), (7m + 25s, "Log bottle 2"), (7m + 35s, "Log the depth"))
  tab = after_bottle_1()
  pocket(tab, tapped)
  tab.click("Depth only")
  pocket(tab, 9m + 25s - tapped)
  wait(35s)
  expect read(tab, ".call h2") == ["Fill bottle 2"] and tab.is_visible(button)
}

test "a tap on With bottle holds until a depth is called" {
  set_time_limit(120s)
  (delay, logged, left) = each((19m, "Depth only", "1 of 4"), (5m, "Bottle 4", "0 of 4"))
  tab = at_the_outlet(bottles: "4")
  for time in [10m, 20m, 1m] {
    answer(tab, "5")
    pocket(tab, time)
  }

  tab.click("With bottle 4")
  pocket(tab, delay)
  answer(tab, "5")
  expect latest_logged(tab) == logged and read(tab, ".figures dd")[2] == left
}

test "skipping a call turns the form to a depth alone, and keeps what she typed" {
  set_time_limit(120s)
  tab = after_bottle_1()
  pocket(tab, 10m)
  tab.type("Water depth (cm)", "20")
  tab.click("Skip this call")
  tab.press_in("Water depth (cm)", "enter")
  expect latest_logged(tab) == "Depth only" and column(tab, ".log", 3)[0] == "20 cm"
  pocket(tab, 10m)
  expect read(tab, ".call h2") == ["Fill bottle 2"] and tab.is_visible("Log bottle 2")
}

test "a depth that was typed for one bottle doesn't log the next, once another tab has logged it" {
  set_time_limit(120s)
  tab = after_bottle_1()
  pocket(tab, 10m)
  tab.type("Water depth (cm)", "20")
  answer(open_tab("/"), "20")
  wait(1s)
  tab.press_in("Water depth (cm)", "enter")
  expect column(tab, ".log", 2) == ["Depth only", "Bottle 2", "Bottle 1"]
}

test "a bottle is refused if it was logged in another tab that this one hasn't heard from" {
  set_time_limit(120s)
  tab = after_bottle_1()
  pocket(tab, 10m)
  with_one = tab.stored(:unsent, "storm-sample")
  answer(tab, "20")
  with_two = tab.stored(:unsent, "storm-sample")
  tab.store(:unsent, "storm-sample", with_one)
  wait(1s)
  tab.type("Water depth (cm)", "20")
  tab.store(:unsent, "storm-sample", with_two, is_heard: false)
  tab.click("Log bottle 2")
  expect tab.stored(:unsent, "storm-sample") == with_two
  expect read(tab, "form [role=alert]")
    == ["That wasn't logged, since another tab has changed which bottle is next."]
}
