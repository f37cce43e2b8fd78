// Keeps what the player has just asked for in view: an equation, a hint, or what has the focus.
import browser
import page
import ./hints { Asked }
import ./rules/clue { Clue }

const hint_card = "#hint"
const workings_equation = "#workings > .equation"

// Each of these can float over the bottom of what the second one scrolls.
const floating_parts = [(".dock", "html"), (hint_card, "aside")]

// What the player has asked to see. A hint that has an equation puts it in the workings.
type Subject = nothing | equation | hint(has_equation: Bool, is_explained: Bool)

// A hint's first part points to the workings, and its second has the equation written out.
table needs_workings(subject: Subject) -> Bool {
  :equation or :hint(true, false) => true
  else                            => false
}

pub helper sight() {
  // Whether the hint's card and the equation in the workings can be seen at once. It's taken to be
  // so for each new subject, until that has been drawn and measured.
  pub var has_room_for_both = true

  pub fn show_pick(clue: Clue?) {
    show(if clue is none { :nothing } else { :equation })
  }

  pub fn show_hint(shown: Asked?) {
    show(match shown {
      some(asked) => :hint(asked.hint.narrowing() is not none, asked.is_explained)
      none => :nothing
    })
  }

  action show(subject: Subject) {
    restart if running

    @has_room_for_both = true
    if subject == :nothing { return }
    await next_draw()

    // A narrow window repeats the equation over the tray, so the board can stay where it is.
    if subject == :equation and is_reminder_in_view() { return }
    if subject is :hint(true, _) { scroll_to(:equation) }
    scroll_to(subject)
    if needs_workings(subject) and not is_equation_in_view() {
      // The hint's card gives way, which moves things again.
      @has_room_for_both = false
      await next_draw()
      scroll_to(subject)
    }
  }
}

// The browser scrolls to whatever Tab reaches, but may leave it behind the tray or the hint's card.
// This puts that right, anywhere in the workshop, once the key is up and the focus has landed.
// The board's own buttons don't wait for it: workshop.css has the browser keep them clear of the
// tray, even while Tab is held down.
pub fn uncover_focus_after_tab(released: KeyEvent) {
  if released.key == "Tab" { bring_into_view(":focus") }
}

// Scrolls as little as it can. The browser alone would stop with the element behind a floating
// part.
pub fn bring_into_view(selector: Str) {
  element = document.query_selector(selector) else return
  element.scroll_into_view(block: :nearest, inline: :nearest)
  for (part, scroller) in floating_parts {
    box = box_of(selector)
    if page.rect(part) is some(cover) and cover.overlaps(box) and element.closest(part) is none {
      document.query_selector(scroller)?.scroll_by(top: (bottom(box) - cover.y).ceil())
    }
  }
}

fn scroll_to(subject: Subject) {
  match subject {
    :nothing => {}
    :equation => {
      document.query_selector("#workings")?.scroll_into_view(block: :nearest)
      bring_into_view(workings_equation)
    }
    :hint(..) => bring_into_view(hint_card)
  }
}

// A wide window's style sheet hides it, and in a narrow one it can be scrolled off the top.
fn is_reminder_in_view() -> Bool {
  reminder = document.query_selector(".reminder") else return false
  reminder.check_visibility() and box_of(".reminder").y > top_of_view()
}

// It has been brought into view, so it can only have gone off the top since, or be under the hint.
fn is_equation_in_view() -> Bool {
  box = page.rect(workings_equation) else return false
  is_covered = page.rect(hint_card) is some(card) and card.overlaps(box)
  box.y >= max(box_of("aside").y, top_of_view()) and not is_covered
}

// A refusal's message covers the top of the window.
fn top_of_view() -> F64 {
  if page.rect(".refusal") is some(message) { bottom(message) } else { 0.0 }
}

fn box_of(selector: Str) -> page.Rect { page.rect(selector) else panic("{selector} is drawn") }

fn bottom(box: page.Rect) -> F64 { box.y + box.height }
