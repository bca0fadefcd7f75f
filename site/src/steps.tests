// What the page tests have a technician do.
import test_tabs { BrowserTab, css }

pub fn add_row(tab: BrowserTab, depth: Str, flow: Str) {
  tab.type("Depth (cm)", depth)
  tab.type("Flow (L/s)", flow)
  tab.press("enter")
}

// Reads down one column, counted from 1, of the table in a section.
pub fn column(tab: BrowserTab, section: Str, number: Int) -> List<Text> {
  tab.texts(css("{section} tbody tr > :nth-child({number})")).filter(text => not text.is_empty())
}

pub fn paste_table(tab: BrowserTab, text: Str) {
  tab.click("Paste a whole table")
  tab.type("A depth and a flow on each line", text)
  tab.click("Use this table")
}
