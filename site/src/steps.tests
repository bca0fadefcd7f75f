// What the page tests have a technician do.
import test_tabs { BrowserTab, css, open_tab, wait }

pub fn add_row(tab: BrowserTab, depth: Str, flow: Str) {
  tab.type("Depth (cm)", depth)
  tab.type("Flow (L/s)", flow)
  tab.press("enter")
}

// Reads down one column, counted from 1, of the table in a section.
pub fn column(tab: BrowserTab, section: Str, number: Int) -> List<Text> {
  tab.texts(css("{section} tbody tr > :nth-child({number})")).filter(text => not text.is_empty())
}

pub fn paste_table(tab: BrowserTab, text: Str) {
  tab.click("Paste a whole table")
  tab.type("A depth and a flow on each line", text)
  tab.click("Use this table")
}

// Opens the sampling screen at 9:00, with a table in which the flow is twice the depth.
pub fn at_the_outlet(bottles: Str = "12") -> BrowserTab {
  tab = open_tab("/")
  paste_table(tab, "0 0\n50 100")
  tab.type("Bottles", bottles)
  tab.click("Go to sampling")
  tab
}

// Logs whatever the form offers, which is a bottle if one is due.
pub fn answer(tab: BrowserTab, depth: Str) {
  tab.type("Water depth (cm)", depth)
  tab.press("enter")
}

// Browsers differ in the space that they put before AM.
pub fn read(tab: BrowserTab, selector: Str) -> List<Text> {
  tab.texts(css(selector)).map(text => text.replace("\u{202f}", " "))
}

// Lets time pass with the page hidden, which takes far fewer ticks.
pub fn pocket(tab: BrowserTab, time: Duration) {
  tab.hide()
  wait(time)
  tab.show()
}
