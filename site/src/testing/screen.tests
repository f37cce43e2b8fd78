// Reads back what the page shows.
import test_tabs { BrowserTab, css }

// What each seat shows: its count, or its name if it's empty.
pub fn hubs(tab: BrowserTab) -> Text { tab.texts(css(".seat .hub")).join(" ") }

// The counts that have a pin on the board, from the fewest teeth. The tray has to show the same.
pub fn pins(tab: BrowserTab) -> Text {
  on_board = tab.texts(css(".seat:has(.pin) .hub")).sorted_by(count => count.to_int() else 0)
  expect tab.texts(css(".stock:has(.pin) text")) == on_board
  on_board.join(" ")
}

// The rows of a shaft's gauge, with a bar between them.
pub fn gauge(tab: BrowserTab, shaft: Str) -> Text {
  tab.texts(css(".gauge[data-shaft={shaft}] .line")).map(row => row.replace(" ", "")).join("|")
}

pub fn status(tab: BrowserTab) -> Text { tab.texts(css(".standing")).join("") }

// The counts in a seat's row of the chart that are of this kind.
pub fn counts(tab: BrowserTab, name: Str, kind: Str) -> Text {
  tab.texts(css(".chart [data-row={name}] .kind-{kind}")).join(" ")
}

pub fn count_crosses(tab: BrowserTab) -> Int { tab.count(css(".chart .kind-crossed")) }
