import test_tabs { wait }
import ../steps { answer, at_the_outlet, read }

with test_tabs

expect ["3.125", " 3,125 ", "3.1201"].all(typed => has_third_decimal(typed))
expect not ["", "3", "3.12", "3.1200", "3.12x"].any(typed => has_third_decimal(typed))

test "a depth with three decimals is refused in words that stay until it's retyped" {
  tab = at_the_outlet()
  answer(tab, "3.125")
  tab.click("Log bottle 1")
  wait(30s)
  expect read(tab, "form [role=alert]") == ["A depth has two decimals at most."]
  expect tab.is_visible("Nothing is logged yet.") and tab.value("Water depth (cm)") == "3.125"
  answer(tab, "3.12")
  expect read(tab, "form [role=alert]").is_empty() and read(tab, ".call h2") == ["Bottle 2 is next"]
}

test "a last depth or a corrected one with three decimals is refused in the same words" {
  tab = at_the_outlet()
  answer(tab, "5")
  wait(1s)
  (button, field) = each(("End the storm", "Last depth (cm)"), ("Correct bottle 1", "Depth (cm)"))
  tab.click(button)
  tab.type(field, "3.125")
  tab.press("enter")
  expect read(tab, "dialog [role=alert]") == ["A depth has two decimals at most."]
}
