// Steps and questions that the page tests share.
import test_tabs { BrowserTab, css }

pub fn open_dish(tab: BrowserTab, name: Str) { tab.click(css(".place b", text: name)) }

// What the list says under a dish's name.
pub fn remark(tab: BrowserTab, name: Str) -> Text {
  at = tab.texts(css(".place b")).find(name) else panic("{name} isn't on the line")
  tab.texts(css(".place small"))[at]
}

// Each warning as a line of text, with its chains.
pub fn warnings(tab: BrowserTab) -> List<Text> { tab.texts(css(".finding.denied")) }
