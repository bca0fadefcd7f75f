import test_tabs { css, open_tab, role }
import ../steps {
  after_a_short_storm, after_a_short_storm_with_spares, column, correct, read, remove_bottle,
}

with test_tabs

test "the log lists every reading, newest first" {
  tab = after_a_short_storm()
  expect column(tab, ".log", 1) == ["9:40 AM", "9:20 AM", "9:10 AM", "9:00 AM"]
  expect column(tab, ".log", 2) == ["Bottle 3", "Depth only", "Bottle 2", "Bottle 1"]
  expect column(tab, ".log", 3) == ["22.5 cm", "10 cm", "20 cm", "5 cm"]
  expect column(tab, ".log", 4) == ["45 L/s", "20 L/s", "40 L/s", "10 L/s"]
  expect column(tab, ".log", 5) == ["1,000 mL", "750 mL", "1,000 mL"]
  expect column(tab, ".log", 6) == ["After 2 missed calls."]
}

test "a corrected time moves the next call, and has to be possible" {
  tab = after_a_short_storm()
  tab.click("Correct bottle 3")
  tab.type("Read at", "2027-03-01T09:50")
  tab.click("Save")
  expect tab.has_text(role(:alert), "can't be in the future")
  tab.type("Read at", "2027-03-01T09:15")
  tab.click("Save")
  expect tab.has_text(role(:alert), "has to be later than the one before")
  tab.type("Read at", "2027-03-01T09:35")
  tab.type("Depth (cm)", "60")
  tab.type("It holds (mL)", "0")
  tab.click("Save")
  expect column(tab, ".log", 6) == ["Above the table. After 1 missed call. Lost."]
  expect tab.has_text(css(".alert.warning"), "The water reached 60 cm")
  expect read(tab, ".advice") == ["It's due at 9:45 AM."]
}

test "only the latest bottle can be removed, and it's then called again" {
  tab = after_a_short_storm()
  tab.click("Correct bottle 2")
  expect not tab.is_visible("Remove")
  tab.type("It holds (mL)", "1")
  tab.click("Cancel")
  remove_bottle(tab, 3)
  expect column(tab, ".log", 5) == ["750 mL", "1,000 mL"]
  expect read(tab, ".call h2") == ["Fill bottle 3"]
}

test "a correction that was left open doesn't put back what another tab has corrected" {
  tab = after_a_short_storm()
  other = open_tab("/")
  tab.click("Correct bottle 2")
  correct(other, 2, "300")
  tab.type("Depth (cm)", "21")
  tab.click("Save")
  expect column(other, ".log", 5) == ["1,000 mL", "300 mL", "1,000 mL"]
  expect tab.has_text(role(:alert), "That reading was changed in another tab.")
}

test "a spare's level is in the log, is corrected beside its bottle's, and frees it at 0" {
  tab = after_a_short_storm_with_spares()
  expect column(tab, ".log", 6)
    == ["After 2 missed calls. Spare A holds 1,000 mL.", "Spare B holds 1,000 mL."]
  tab.click("Correct bottle 2")
  tab.type("It holds (mL)", "0")
  tab.type("Spare B holds (mL)", "1001")
  tab.click("Save")
  expect tab.has_text(role(:alert), "That's more than a bottle holds.")
  tab.type("Spare B holds (mL)", "600")
  tab.click("Save")
  expect column(tab, ".log", 6)[1] == "Spare B holds 600 mL."
  expect read(tab, ".crate span").join("") == ""
    and read(tab, ".spares small") == ["for 3", "for 2"]

  tab.click("Correct bottle 2")
  tab.type("Spare B holds (mL)", "0")
  tab.click("Save")
  expect column(tab, ".log", 6)[1] == "Lost." and read(tab, ".spares small") == ["for 3", "empty"]
  remove_bottle(tab, 3)
  expect read(tab, ".spares small") == ["empty", "empty"]
}
