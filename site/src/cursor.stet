// The one cell of a table that Tab stops at, and that the arrow keys move on from.
import extra/data_table/cells { Cell }
import ./sight { bring_into_view }

// Page Up and Page Down move this many rows.
const page_rows = 8

// `name` keeps one table's ids apart from another's.
pub helper cursor(name: Literal, first: Cell, last: Cell) {
  var current = first

  pub fn id_of(cell: Cell) -> HtmlName { "cell-{name}-{cell.line}-{cell.column}" }

  pub fn tab_index(cell: Cell) -> Int {
    if cell == @current { 0 } else { -1 }
  }

  pub fn note_focus(cell: Cell) { @current = cell }

  // Any other key is left for the machine, and Alt with an arrow for the browser.
  pub fn press(event: KeyEvent) {
    if event.alt { return }
    move = cells.move_for(event.key, event.ctrl or event.meta, false) else return
    event.prevent_default()
    @current = @current.after(move, last, page_rows)
    Window.focus(id_of(@current))
    show_current()
  }

  action show_current() {
    restart if running

    await next_draw()
    bring_into_view("#{id_of(@current)}")
  }
}
