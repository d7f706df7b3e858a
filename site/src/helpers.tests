import test_tabs { BrowserTab, css }

// What a sign says in the picture. Signs are numbered from 1, as on the page.
pub fn on_board(tab: BrowserTab, number: Int) -> Text {
  tab.texts(css("#writing-{number} .word")).join(" ")
}

// The words on offer in the desk's tray.
pub fn tray(tab: BrowserTab) -> Text { tab.texts(css(".offer")).join(" ").lower_ascii() }
