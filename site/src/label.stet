// The label beside a seat: as many of its notes as there's room for, and its name if its hub shows
// a count.
import browser
import page
import ./drawing/plan { Plan }
import ./play { play }
import ./rules/chart { one_of, shortlist }
import ./rules/machine { Seat, Teeth }
import ./rules/notes { Notes }

pub view Label(game: play, plan: Plan, seat: Seat) {
  live name = game.machine.seat_name(seat)
  live count = game.bench.fitted[seat]
  live notes = game.notes[seat]
  live open = shortlist(game.bench, seat, @notes)
  live has_jottings = not @notes.marks.is_empty() or not @open.is_empty()
  live room = plan.label_room(game.machine, seat)

  if @count is none and not @has_jottings { return }

  <span
    class="room anchor-{@room.anchor.name}"
    class.reaches-edge={@room.left is none}
    style.--left={@room.left else 0.0}
    style.--top={@room.top}
    style.--bottom={@room.bottom}
  >
    <span class="tag" class.broken={@count is some(teeth) and not @notes.allow(teeth)}>
      if @has_jottings {
        <Jottings name={@name} notes={@notes} open={@open} count={@count}/>
      }
      if @count is not none { " " <span class="name">{@name}</span> }
    </span>
  </span>
}

view Jottings(name: Str, notes: Notes, open: List<Teeth>, count: Teeth?) {
  var left_out: Size = 0
  var resizes = 0
  live excerpt = notes.excerpt(open, @left_out)

  // Only the browser knows how wide text is, so notes are dropped until the rest are seen to fit.
  // Nothing is painted meanwhile.
  task fit_room {
    restart on notes, open, count, @resizes

    @left_out = 0
    await next_draw()
    while @left_out < notes.marks.size + min(1, open.size) and overflows_room(name) {
      @left_out += 1
      await next_draw()
    }
  }

  fn watch_room(jottings: HTMLElement) {
    room = jottings.closest(".room") else panic("notes are drawn in a label's room")
    ResizeObserver(_ => @resizes += 1).observe(room)
  }

  <span class="jottings" on.mount={watch_room(element)}>
    if not @excerpt.has.is_empty() {
      <span class="has">
        for at, power in @excerpt.has key power.prime {
          if at > 0 { "·" <wbr/> }
          {power.text()}
        }
      </span>
    }
    for power in @excerpt.lacks key power.prime { " " <s>{power.text()}</s> }
    if not @excerpt.shortlist.is_empty() {
      " " <span class="shortlist">{one_of(@excerpt.shortlist)}</span>
    }
    if @excerpt.is_cut { " " <span class="more">"…"</span> }
  </span>
}

fn overflows_room(name: Str) -> Bool {
  room = page.rect("[data-seat={name}] .room") else panic("the label is drawn")
  tag = page.rect("[data-seat={name}] .tag") else panic("the label is drawn")
  tag.width > room.width or tag.height > room.height
}
