import test_tabs { BrowserTab, css, in_row }
import ./rules/checks { Question }

pub fn shown(tab: BrowserTab, selector: Str) -> List<Text> { tab.texts(css(selector)) }

pub fn type_time(tab: BrowserTab, minutes: Int, seconds: Int) {
  tab.click("Type a time")
  tab.type("Minutes", "{minutes}")
  tab.type("Seconds", "{seconds}")
  tab.click("Save time")
}

pub fn enter(tab: BrowserTab, label: Str, text: Str) {
  tab.type(label, text)
  tab.press("enter")
}

pub fn answer(tab: BrowserTab, question: Question, reply: Str) {
  if question.least is none {
    tab.click(in_row(question.text, reply))
  } else {
    enter(tab, question.text, reply)
  }
}
