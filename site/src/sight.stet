// Keeps what the player has just asked for in view.
import browser
import page
import ./hints { hints }
import ./study { study }

const workings_equation = "#workings > .equation"

// Each of these can float over the bottom of what the second one scrolls.
const floating_parts = [(".dock", "html"), ("#hint", "aside")]

pub helper sight(study: study, hints: hints) {
  // There's no room to see both the hint's card and the equation in the workings. The card then
  // stops floating, and has its own equation on it.
  pub var is_crowded = false

  task show_hint {
    restart on hints.shown, hints.asks

    @is_crowded = false
    shown = hints.shown else return
    await next_draw()
    has_equation = shown.hint.line() is not none
    if has_equation { show_workings() }
    bring_into_view("#hint")
    if has_equation and not shown.is_explained and not is_equation_in_view() {
      @is_crowded = true
      await next_draw()
      bring_into_view("#hint")
    }
  }

  task show_pick {
    restart on study.picks

    @is_crowded = false
    if study.clue is none { return }
    await next_draw()

    // A narrow window repeats the equation over the tray, so the board can stay where it is.
    if box_of(".reminder").y > top_of_view() { return }
    show_workings()
    if not is_equation_in_view() {
      @is_crowded = true
      await next_draw()
      show_workings()
    }
  }
}

// Scrolls as little as it can. The browser alone would stop with the element behind a floating
// part.
pub fn bring_into_view(selector: Str) {
  element = document.query_selector(selector) else return
  element.scroll_into_view(block: :nearest, inline: :nearest)
  for (part, scroller) in floating_parts {
    (box, cover) = (box_of(selector), box_of(part))
    if cover.overlaps(box) and element.closest(part) is none {
      document.query_selector(scroller)?.scroll_by(top: (bottom(box) - cover.y).ceil())
    }
  }
}

fn show_workings() {
  document.query_selector("#workings")?.scroll_into_view(block: :nearest)
  bring_into_view(workings_equation)
}

// It has been brought into view, so it can only have gone off the top since, or be under the hint.
fn is_equation_in_view() -> Bool {
  box = box_of(workings_equation)
  box.y >= max(box_of("aside").y, top_of_view()) and not box_of("#hint").overlaps(box)
}

// A refusal's message covers the top of the window.
fn top_of_view() -> F64 { bottom(box_of(".refusal")) }

// What isn't drawn has an empty box in the window's corner.
fn box_of(selector: Str) -> page.Rect {
  page.rect(selector) else page.Rect { x: 0.0, y: 0.0, width: 0.0, height: 0.0 }
}

fn bottom(box: page.Rect) -> F64 { box.y + box.height }
