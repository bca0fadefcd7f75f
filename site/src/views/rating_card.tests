import test_tabs { open_tab, role }
import ../steps { add_row, column, paste_table }

with test_tabs

test "rows are kept in order, replaced, removed and saved" {
  tab = open_tab("/")
  expect tab.is_visible("No rows yet. Add at least two.")
  add_row(tab, "20", "50")
  add_row(tab, "5.5", "3")
  add_row(tab, "10", "12")
  add_row(tab, "20", "48.25")
  expect tab.is_focused("Depth (cm)")
  tab.click("Remove 10 cm")
  tab.reload()
  expect column(tab, ".rating", 1) == ["5.5 cm", "20 cm"]
  expect column(tab, ".rating", 2) == ["3 L/s", "48.25 L/s"]
  tab.type("The table's units", "in and gpm")
  expect column(tab, ".rating", 2) == ["3 gpm", "48.25 gpm"]
}

test "a row that's half filled, negative or contradictory isn't added" {
  tab = open_tab("/")
  add_row(tab, "10", "12")
  add_row(tab, "20", "")
  add_row(tab, "-1", "0")
  add_row(tab, "20", "5")
  expect tab.has_text(role(:alert), "the table has 12 L/s at 10 cm")
  expect column(tab, ".rating", 1) == ["10 cm"]
}

test "a row that's out of range is refused with its range" {
  tab = open_tab("/")
  for (depth, flow, refusal) in [
    ("-0.01", "1", "Enter a depth from 0 to 10,000."),
    ("1", "-0.01", "Enter a flow from 0 to 1,000,000."),
    ("10000.01", "1", "Enter a depth from 0 to 10,000."),
    ("1", "1000000.01", "Enter a flow from 0 to 1,000,000."),
  ] {
    add_row(tab, depth, flow)
    expect tab.texts(role(:alert)) == [refusal]
  }

  add_row(tab, "10000", "1000000")
  expect tab.count(role(:alert)) == 0 and column(tab, ".rating", 2) == ["1,000,000 L/s"]
}

test "a pasted table replaces the old one, unless it has a mistake" {
  tab = open_tab("/")
  add_row(tab, "1", "1")
  paste_table(tab, "5 2\n10 ?")
  expect tab.has_text(role(:alert), "Line 2 should be")
  tab.click("Cancel")
  expect column(tab, ".rating", 1) == ["1 cm"]
  paste_table(tab, "5 2\n10 9")
  expect column(tab, ".rating", 1) == ["5 cm", "10 cm"]
}

test "semicolons separate a pasted table's cells, and a decimal comma is refused" {
  tab = open_tab("/")
  paste_table(tab, "0;0\n50;100")
  paste_table(tab, "0;0\n2,5;10")
  expect tab.texts(role(:alert)) == ["Line 2 should be just a depth and a flow, such as 12.5 1200."]
  expect column(tab, ".rating", 1) == ["0 cm", "50 cm"]
  expect column(tab, ".rating", 2) == ["0 L/s", "100 L/s"]
}

test "a table with the flow first is refused, and the old one stays" {
  tab = open_tab("/")
  add_row(tab, "1", "1")
  paste_table(tab, "{each("Flow (L/s),Depth (cm)", `"DISCHARGE","Stage"`)}\n0,0\n50,100")
  expect column(tab, ".rating", 1) == ["1 cm"]
  expect tab.has_text(role(:alert), "The depth must come first")
}

test "under any other heading, the first column is the depth" {
  tab = open_tab("/")
  heading = each("Flow depth (cm),Discharge (L/s)", `"Depth","Flow"`, "Depth,Q")
  paste_table(tab, "{heading}\n0,0\n50,100")
  expect column(tab, ".rating", 1) == ["0 cm", "50 cm"]
  expect column(tab, ".rating", 2) == ["0 L/s", "100 L/s"]
}

test "a typed depth with three decimals is refused in words, and a pasted one is rounded" {
  tab = open_tab("/")
  add_row(tab, "3.125", "1")
  expect tab.texts(role(:alert)) == ["A depth has two decimals at most."]
  expect tab.is_visible("No rows yet. Add at least two.")
  add_row(tab, "3.12", "1")
  expect tab.count(role(:alert)) == 0
  paste_table(tab, "1.004 1.0005\n3.125 2.0004")
  expect column(tab, ".rating", 1) == ["1 cm", "3.13 cm"]
  expect column(tab, ".rating", 2) == ["1.001 L/s", "2 L/s"]
}
