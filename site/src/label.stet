// The label beside a seat: as many of its notes as there's room for, and its name if its hub shows
// a count.
import browser
import ./drawing/plan { Plan }
import ./fitting { enclosing }
import ./play { play }
import ./rules/chart { one_of, shortlist }
import ./rules/machine { Seat, Teeth }
import ./rules/notes { Notes }

pub view Label(game: play, plan: Plan, seat: Seat) {
  live name = game.machine.seat_name(seat)
  live count = game.bench.fitted[seat]
  live notes = game.notes[seat]
  live open = shortlist(game.bench, seat, @notes)
  live has_jottings = not @notes.marks.is_empty() or not @open.is_empty()
  live room = plan.label_room(game.machine, seat)

  if @count is none and not @has_jottings { return }

  <span
    class="room anchor-{@room.anchor.name}"
    class.reaches-edge={@room.left is none}
    style.--left={@room.left else 0.0}
    style.--top={@room.top}
    style.--bottom={@room.bottom}
  >
    <span class="tag" class.broken={@count is some(teeth) and not @notes.allow(teeth)}>
      if @has_jottings {
        <Jottings notes={@notes} open={@open} count={@count}/>
      }
      if @count is not none { " " <span class="name">{@name}</span> }
    </span>
  </span>
}

// A seat that has a count has its name in the label too, which leaves less room.
view Jottings(notes: Notes, open: List<Teeth>, count: Teeth?) {
  live fitting =
    fitting.fitting((notes, open, count), notes.marks.size + min(1, open.size), overflows_room)
  live excerpt = notes.excerpt(open, @fitting.left_out)

  <span class="jottings" on.mount={@fitting.watch(element, [".room"])}>
    if not @excerpt.has.is_empty() {
      <span class="has">
        for at, power in @excerpt.has key power.prime {
          if at > 0 { "·" <wbr/> }
          {power.text()}
        }
      </span>
    }
    for power in @excerpt.lacks key power.prime { " " <s>{power.text()}</s> }
    if not @excerpt.shortlist.is_empty() {
      " " <span class="shortlist">{one_of(@excerpt.shortlist)}</span>
    }
    if @excerpt.is_cut { " " <span class="more">"…"</span> }
  </span>
}

fn overflows_room(jottings: HTMLElement) -> Bool {
  room = enclosing(jottings, ".room").get_bounding_client_rect()
  tag = enclosing(jottings, ".tag").get_bounding_client_rect()
  tag.width > room.width or tag.height > room.height
}
