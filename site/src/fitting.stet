// Fits text into the room that it has. Only the browser knows how wide text is, so its parts are
// left out one by one until the rest are seen to fit. Nothing is painted meanwhile.
import browser

// `text` is all that decides what's drawn, and `parts` is how many parts can be left out.
pub helper fitting<T: Copy + Equal + Owned>(
  text: T,
  parts: Size,
  overflows: later nonblocking fn(HTMLElement) -> Bool,
) {
  pub var left_out: Size = 0
  var drawn: HTMLElement? = none

  task fit_room {
    restart on text

    @left_out = 0
    await next_draw()
    while @left_out < parts and @drawn is some(element) and overflows(element) {
      @left_out += 1
      await next_draw()
    }
  }

  // `frames` are the elements round the text whose sizes decide how much room it has.
  pub fn watch(element: HTMLElement, frames: [Str]) {
    @drawn = element
    observer = ResizeObserver(_ => fit_room.restart())
    for frame in frames { observer.observe(enclosing(element, frame)) }
  }
}

pub fn enclosing(element: HTMLElement, selector: Str) -> Element {
  element.closest(selector) else panic("the text is drawn inside {selector}")
}
