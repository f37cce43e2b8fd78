import test_tabs { BrowserTab, css, open_tab, role, wait }
import ./testing/screen { hubs }
import ./testing/steps { fit }

with test_tabs

// Follows a link, with Lathe No. 3 the last machine played.
fn follow(address: Str) -> BrowserTab {
  tab = open_tab("/?machine=lathe-3")
  tab.visit(address)
  tab
}

fn notices(tab: BrowserTab) -> List<Text> { tab.texts(role(:alert)) }

fn about(name: Str) -> List<Text> {
  ["There's no machine called “{name}”, so this is Lathe No. 3."]
}

test "a bad link says so until another machine is opened, and Back doesn't bring that back" {
  tab = follow("/?machine=loom-10000")
  expect tab.address() == "/?machine=lathe-3"
  expect notices(tab) == ["There's no machine called “loom-10000”, so this is Lathe No. 3."]
  fit(tab, "A1=16")
  tab.click(css("[data-model=lathe]"))
  wait(1m)
  expect hubs(tab).starts_with("16 A2") and notices(tab) == about("loom-10000")
  tab.click("Next machine")
  expect notices(tab).is_empty()
  tab.back()
  expect tab.address() == "/?machine=lathe-3" and notices(tab).is_empty()
}

test "the notice goes when it's dismissed or the page is reloaded, and the keys still work" {
  tab = follow("/?machine=mill-1")
  expect notices(tab) == about("mill-1")
  if each(true, false) { tab.click("Dismiss") } else { tab.reload() }
  tab.press("l")
  expect notices(tab).is_empty() and tab.is_visible("Lever down")
}

// A browser can keep a page that's been left, and show it again just as it was.
test "the notice goes when another address is loaded" {
  tab = follow("/?machine=mill-1")
  tab.fire_event(role(:alert), "pagehide")
  expect notices(tab).is_empty()
}

test "an address with no name, or an empty one, has no notice" {
  tab = follow(each("/", "/?machine=", "/?machine", "/?model=loom-7"))
  expect tab.address() == "/?machine=lathe-3" and notices(tab).is_empty()
}

test "any name that's no machine is quoted as it was written" {
  (written, name) = each(
    ("Loom", "Loom"),
    ("LOOM-0", "LOOM-0"),
    ("loom-7.", "loom-7."),
    ("loom+7", "loom 7"),
    ("loom%E2%80%937", "loom–7"),
    ("100%", "100%"),
    ("%FF", "\u{fffd}"),
  )

  tab = follow("/?machine={written}")
  expect tab.address() == "/?machine=lathe-3" and notices(tab) == about(name)
}

test "a long name is cut short, shown as plain text, and fits a phone" {
  set_time_limit(120s)
  tab = follow("/?machine=%3Cb%3E{"w".repeat(200)}")
  tab.resize(360, 740)
  expect notices(tab) == about("<b>{"w".repeat(37)}…")
  expect tab.count(css(".notice b")) == 0 and not tab.overflows_horizontally(css("html"))
  expect not tab.overflows_horizontally(css(".notice"))
}

test "the notice is above the board, and doesn't push the tray out of the window" {
  set_time_limit(120s)
  tab = follow("/?machine=mill-1")
  tab.resize(1280, 720)
  (notice, tray) = (tab.bounding_box(css(".notice")), tab.bounding_box(css(".dock")))
  expect notice.y + notice.height <= tab.bounding_box(css(".board")).y
  expect tray.y + tray.height <= 720.0
}
