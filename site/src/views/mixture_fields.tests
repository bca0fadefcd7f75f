import test_tabs { BrowserTab, css, role }
import ../steps {
  at_the_bench, at_the_outlet, choose_marks, column, end_the_storm, fill_any_spare,
  play_the_short_storm, pour, pour_the_rest, read,
}

with test_tabs

fn pours(tab: BrowserTab) -> List<Text> { column(tab, ".shares", 6) }

test "the marks are chosen on the plan, and saved, locked and kept as the lab's volume is" {
  tab = at_the_bench()
  expect tab.value("Cylinder's marks") == "1"
  for (marks, first, last) in [(5, 65, 685), (2, 62, 688), (1, 63, 687), (10, 60, 690)] {
    choose_marks(tab, marks)
    expect read(tab, ".amount") == ["1,500 mL"]
    expect pours(tab) == ["{first} mL", "750 mL", "{last} mL"]
  }

  tab.reload()
  tab.click("Set up")
  expect tab.value("Cylinder's marks") == "10" and not tab.is_disabled("Cylinder's marks")
  for button in ["Mix", "Start pouring", "Set up"] { tab.click(button) }
  expect tab.is_disabled("Cylinder's marks")
  for button in ["Sample", "Start a new storm", "Clear it"] { tab.click(button) }
  expect tab.value("Cylinder's marks") == "10" and not tab.is_disabled("Cylinder's marks")
}

test "the lab's volume is taken up to a mark, and stays as it was typed" {
  tab = at_the_bench()
  tab.type("The lab wants (mL)", "1001")
  tab.press("enter")
  for (marks, total, second) in [(10, "1,010 mL", "510 mL"), (5, "1,005 mL", "505 mL")] {
    choose_marks(tab, marks)
    expect read(tab, ".amount") == [total] and pours(tab) == ["40 mL", second, "460 mL"]
    expect tab.value("The lab wants (mL)") == "1001" and tab.count(css(".alert")) == 0
  }
}

test "marks that are chosen under Set up decide what she could mix, and each amount of a pair" {
  tab = at_the_outlet(spares: "2")
  tab.click("Set up")
  choose_marks(tab, 10)
  tab.click("Sample")
  var could_mix = List<Text>()
  play_the_short_storm(tab, () => {
    before = read(tab, ".outlook strong")[0]
    fill_any_spare(tab)
    could_mix.push("{before}, then {read(tab, ".outlook strong")[0]}")
  })

  expect could_mix[1..]
    == ["930 mL, then 2,180 mL", "1,920 mL, then 1,920 mL", "2,180 mL, then 3,000 mL"]
  end_the_storm(tab)
  tab.click("Start pouring")
  expect pour_the_rest(tab) == ["130 mL", "750 mL", "750 mL", "1,000 mL", "370 mL"]
}

test "a volume that's refused on the plan can be retyped, and one click then starts the pouring" {
  tab = at_the_bench()
  tab.type("The lab wants (mL)", "12")
  tab.press("enter")
  expect tab.texts(role(:alert)) == ["Enter from 50 to 100,000 mL for the lab."]
  tab.type("The lab wants (mL)", "1200")
  expect tab.count(role(:alert)) == 0
  tab.click("Start pouring")
  expect pour(tab) == "From bottle 1, measure 50 mL"
}
