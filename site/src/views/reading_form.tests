import random
import test_tabs { BrowserTab, css, open_tab, role, wait }
import ../rules/calls { next_bottle_due, next_call }
import ../rules/crate { Crate }
import ../rules/storm { Storm }
import ../steps { answer, at_the_outlet, column, end_with_depth, pocket, read }

with test_tabs

fn latest_logged(tab: BrowserTab) -> Text { column(tab, ".log", 2)[0] }

fn after_bottle_1() -> BrowserTab {
  tab = at_the_outlet()
  answer(tab, "5")
  tab
}

test "a call that comes while a depth is being typed doesn't log a bottle" {
  tab = at_the_outlet()
  answer(tab, "5")
  tab.type("Water depth (cm)", "7")
  pocket(tab, 10m)
  tab.press("enter")
  expect read(tab, ".call h2") == ["Fill bottle 2"] and tab.is_visible("Log bottle 2")
}

test "a blank depth or an overfull bottle is refused, and a double click logs one bottle" {
  tab = at_the_outlet()
  tab.click("Log bottle 1")
  tab.type("Water depth (cm)", "120")
  expect tab.is_visible("Above the table, so taken as 100 L/s.")
  tab.type("Water depth (cm)", "12")
  expect tab.is_visible("That's 24 L/s.")
  tab.type("In the bottle (mL)", "1001")
  tab.click("Log bottle 1")
  expect tab.has_text(role(:alert), "That's more than a bottle holds.")
  tab.type("In the bottle (mL)", "")
  tab.double_click("Log bottle 1")
  expect read(tab, ".call h2") == ["Bottle 2 is next"]
}

test "a refused depth that's retyped as a bottle comes near is still a depth alone" {
  tab = after_bottle_1()
  pocket(tab, 5m)
  tab.click("Depth only")
  answer(tab, "3.125")
  pocket(tab, 4m + 40s)
  if each(false, true) { tab.type("Water depth (cm)", "") }
  answer(tab, "3.13")
  expect latest_logged(tab) == "Depth only"
  wait(20s)
  expect read(tab, ".call h2") == ["Fill bottle 2"] and tab.is_visible("Log bottle 2")
}

test "a tap on Depth only holds if it's just before a bottle comes near" {
  tab = after_bottle_1()
  pocket(tab, 9m + 20s)
  tab.click("Depth only")
  wait(15s)
  answer(tab, "20")
  expect latest_logged(tab) == "Depth only"
  wait(25s)
  expect read(tab, ".call h2") == ["Fill bottle 2"] and tab.is_visible("Log bottle 2")
}

test "a tap on Depth only doesn't hold if it's more than two minutes before" {
  (tapped, button) =
    each((5m, "Log bottle 2"), (7m + 25s, "Log bottle 2"), (7m + 35s, "Log the depth"))
  tab = after_bottle_1()
  pocket(tab, tapped)
  tab.click("Depth only")
  pocket(tab, 9m + 25s - tapped)
  wait(35s)
  expect read(tab, ".call h2") == ["Fill bottle 2"] and tab.is_visible(button)
}

test "a tap on With bottle holds until a depth is called" {
  (delay, logged, left) = each((19m, "Depth only", "1 of 4"), (5m, "Bottle 4", "0 of 4"))
  tab = at_the_outlet(bottles: "4")
  for time in [10m, 20m, 1m] {
    answer(tab, "5")
    pocket(tab, time)
  }

  tab.click("With bottle 4")
  pocket(tab, delay)
  answer(tab, "5")
  expect latest_logged(tab) == logged and read(tab, ".figures dd")[2] == left
}

test "skipping a call turns the form to a depth alone, and keeps what she typed" {
  tab = after_bottle_1()
  pocket(tab, 10m)
  tab.type("Water depth (cm)", "20")
  tab.click("Skip this call")
  tab.press_in("Water depth (cm)", "enter")
  expect latest_logged(tab) == "Depth only" and column(tab, ".log", 3)[0] == "20 cm"
  pocket(tab, 10m)
  expect read(tab, ".call h2") == ["Fill bottle 2"] and tab.is_visible("Log bottle 2")
}

test "text that isn't a depth outlasts a skip, and stops the form" {
  tab = after_bottle_1()
  pocket(tab, 10m)
  answer(tab, "20000")
  tab.click("Skip this call")
  expect tab.value("Water depth (cm)") == "20000" and tab.count(css("input:invalid")) == 1
  answer(tab, "20")
  expect column(tab, ".log", 2) == ["Depth only", "Bottle 1"]
    and tab.value("Water depth (cm)") == ""
  end_with_depth(tab, "20000")
  expect tab.is_visible("Keep sampling") and tab.count(css("dialog input:invalid")) == 1
}

test "a depth that was typed for one bottle doesn't log the next, once another tab has logged it" {
  tab = after_bottle_1()
  pocket(tab, 10m)
  tab.type("Water depth (cm)", "20")
  answer(open_tab("/"), "20")
  wait(1s)
  tab.press_in("Water depth (cm)", "enter")
  expect column(tab, ".log", 2) == ["Depth only", "Bottle 2", "Bottle 1"]
}

test "a bottle is refused if it was logged in another tab that this one hasn't heard from" {
  tab = after_bottle_1()
  pocket(tab, 10m)
  with_one = tab.stored(:unsent, "storm-sample")
  answer(tab, "20")
  with_two = tab.stored(:unsent, "storm-sample")
  tab.store(:unsent, "storm-sample", with_one)
  wait(1s)
  tab.type("Water depth (cm)", "20")
  tab.store(:unsent, "storm-sample", with_two, is_heard: false)
  tab.click("Log bottle 2")
  expect tab.stored(:unsent, "storm-sample") == with_two
  expect read(tab, "form [role=alert]")
    == ["That wasn't logged, since another tab has changed which bottle is next."]
}

type Touch = none_at_all | tap_bottle | tap_depth | write(Text) | skip | log

const touches: List<Touch> = [
  :none_at_all, :none_at_all, :tap_bottle, :tap_depth, :skip, :skip, :log, :log,
  :write(""), :write(""), :write("7"), :write("3.125"), :write("."), :write(" "),
]

// What the form should be doing, by the rule in README.md.
data Expected { storm: Storm, has_bottle: Bool = false, text: Text = "", tapped: Int = 0 }

fn now() -> Int { Clock.now().seconds() }

fn Expected.is_bottle_near(self) -> Bool {
  call = next_call(@storm, now())
  call.errand is :bottle(_) and call.due <= now() + 30
}

// When the form should next turn, and whether that's to a bottle.
fn Expected.next_turn(self) -> (Int, Bool)? {
  call = next_call(@storm, now())
  if call.errand is :depth and call.due > now() { return (call.due, false) }
  if call.errand is :depth { return (try next_bottle_due(@storm, now()), true) }
  if @is_bottle_near() { none } else { (call.due - 30, true) }
}

fn touch(tab: BrowserTab, edit form: Expected, how: Touch) {
  number = form.storm.bottles_used() + 1
  wait(1s)
  match how {
    :none_at_all => {}
    :tap_bottle | :tap_depth => if form.storm.bottles_left() > 0 {
      tab.click(if how is :tap_bottle { "With bottle {number}" } else { "Depth only" })
      (form.has_bottle, form.tapped) = (how is :tap_bottle, now())
    }
    :write(typed) => {
      tab.type("Water depth (cm)", typed)
      form.text = typed
    }
    :skip => if tab.is_visible("Skip this call") {
      tab.click("Skip this call")
      form.storm.skip_call(now())
      form.has_bottle = false
    }
    :log => {
      answer(tab, "7")
      expect latest_logged(tab) == if form.has_bottle { "Bottle {number}" } else { "Depth only" }
      form.storm.log(now(), 7, if form.has_bottle { 1000 } else { none })
      form = Expected { storm: form.storm, has_bottle: form.is_bottle_near() }
    }
  }

  button = if form.has_bottle {
    "Log bottle {form.storm.bottles_used() + 1}"
  } else {
    "Log the depth"
  }

  expect tab.is_visible(button) and tab.value("Water depth (cm)") == form.text
}

// A run takes several seconds, so these are drawn from a few seeds, and not from parameters.
test "the form turns with each call, unless she's using it, and logs what it offers" {
  // One run plays many calls, so on a slow machine it could pass the usual 30 seconds.
  set_time_limit(120s)
  seed = each(0..12)
  var draws = random.new(seed)
  tab = at_the_outlet(bottles: "4")
  var form = Expected { storm: Storm(Crate { count: 4 }) }

  // With more bottles filled, depths are called too.
  for _ in 0..=seed % 3 {
    touch(tab, edit form, :tap_bottle)
    touch(tab, edit form, :log)
  }

  // She uses the form just after one call, and again just before the next.
  for _ in 0..4 {
    for _ in 0..2 { touch(tab, edit form, touches[draws.below(touches.size)]) }
    if form.next_turn() is some((time, _)) {
      pocket(tab, Duration.from_ms(1000 * max(0, time - 20 - now())))
    }

    for _ in 0..2 { touch(tab, edit form, touches[draws.below(touches.size)]) }
    (time, is_bottle) = form.next_turn() else continue
    if time > now() + 20 { continue }
    pocket(tab, 55s)
    if form.text.is_empty() and time - form.tapped > 120 { form.has_bottle = is_bottle }
    touch(tab, edit form, :none_at_all)
  }
}
