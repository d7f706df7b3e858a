import test_tabs { BrowserTab, css }

// What a sign says in the picture. Signs are numbered from 1, as on the page.
pub fn on_board(tab: BrowserTab, number: Int) -> Text {
  tab.texts(css("#sign-{number} .word")).join(" ")
}
