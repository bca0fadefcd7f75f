import test_tabs { css }
import ./steps { answer, at_the_outlet, pocket }

with test_tabs

test "a call shows in the title and on the tab until it's answered, on any screen" {
  set_time_limit(120s)
  tab = at_the_outlet()
  answer(tab, "5")
  tab.click("Set up")
  expect tab.title() == "Storm Sample Bottle Guide" and tab.count(css(".calling")) == 0
  pocket(tab, 10m)
  expect tab.title() == "Fill bottle 2 · Storm Sample Bottle Guide"
  expect tab.texts(css(".calling")) == ["Sample"]
  tab.click("Sample")
  answer(tab, "5")
  expect tab.title() == "Storm Sample Bottle Guide"
}

test "after a reload, the page asks for the tap that lets it ring" {
  set_time_limit(120s)
  tab = at_the_outlet()
  answer(tab, "5")
  tab.reload()
  tab.click("Tap to let the chime ring")
  expect not tab.is_visible("Tap to let the chime ring")
  tab.click("Chime")
  expect tab.attribute("Chime", "aria-pressed") == "false"
}
