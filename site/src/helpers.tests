import test_tabs { BrowserTab, css }

pub fn shown(tab: BrowserTab, selector: Str) -> List<Text> { tab.texts(css(selector)) }

pub fn type_time(tab: BrowserTab, minutes: Int, seconds: Int) {
  tab.click("Type a time")
  tab.type("Minutes", "{minutes}")
  tab.type("Seconds", "{seconds}")
  tab.click("Save time")
}
