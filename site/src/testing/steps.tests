// The things on the page that a player presses, and the steps that page tests take with them.
import test_tabs { BrowserTab, css }
import ./machines { pairs_in }

pub fn seat(name: Str) -> Text { css("button[data-seat={name}]") }

pub fn sprocket(count: Str) -> Text { css("button[data-teeth='{count}']") }

// A cell of the chosen seat's row, on the Notes card.
pub fn card_cell(count: Str) -> Text { css(".notebook [data-count='{count}']") }

pub fn cell(name: Str, count: Str) -> Text {
  css(".chart [data-row={name}] [data-count='{count}']")
}

pub fn row_button(name: Str) -> Text { css(".chart [data-row={name}] .whole-row button") }

// The question's own Start over, which has the same label as the toolbar's.
pub fn yes_start_over() -> Text { css("dialog button", text: "Start over") }

// Fits sprockets that are written as "A1=14 B1=6", and leaves no seat chosen.
pub fn fit(tab: BrowserTab, arrangement: Str) {
  for (name, count) in pairs_in(arrangement) {
    tab.click(sprocket("{count}"))
    tab.click(seat(name))
  }
}

// Presses keys that are written as "1 4 ctrl+z".
pub fn press_each(tab: BrowserTab, keys: Str) {
  for key in keys.split(' ') { tab.press(key) }
}

// Pins the sprockets on seats that are written as "A1 B1", and leaves no seat chosen.
pub fn pin(tab: BrowserTab, names: Str) {
  for name in names.split(' ') {
    tab.click(seat(name))
    press_each(tab, "p escape")
  }
}

pub fn start_over(tab: BrowserTab) {
  tab.click("Start over")
  tab.click(yes_start_over())
}

pub type Pointer = mouse | finger

// A point that a drag passes, measured from the top left corner of its target.
pub data Stop { target: Text, x: F64 = 20.0, y: F64 = 20.0 }

pub fn drag(tab: BrowserTab, from: Str, to: Str) { drag_through(tab, :mouse, from, way_to(to)) }

// Presses on one thing and moves to another, without letting go.
pub fn carry_to(tab: BrowserTab, from: Str, to: Str) {
  carry_through(tab, :mouse, from, way_to(to))
}

// Presses on one thing, goes to each stop, and lets go.
pub fn drag_through(tab: BrowserTab, pointer: Pointer, from: Str, stops: [Stop]) {
  carry_through(tab, pointer, from, stops)
  match pointer {
    :mouse => tab.pointer_up()
    :finger => tab.finger_up()
  }
}

fn carry_through(tab: BrowserTab, pointer: Pointer, from: Str, stops: [Stop]) {
  match pointer {
    :mouse => {
      tab.point_at(from, 20.0, 20.0)
      tab.pointer_down()
      for stop in stops { tab.point_at(stop.target, stop.x, stop.y) }
    }
    :finger => {
      tab.finger_down(from, 20.0, 20.0)
      for stop in stops { tab.finger_move(stop.target, stop.x, stop.y) }
    }
  }
}

fn way_to(target: Str) -> List<Stop> { [Stop { target, x: 10.0, y: 10.0 }, Stop { target }] }
