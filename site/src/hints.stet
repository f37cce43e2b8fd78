// Which hint the player has asked for, and whether it has got to its second part.
import ./play { play }
import ./rules/hint { Hint, find_hint }
import ./rules/machine { Teeth }
import ./rules/notes { Notes }
import ./study { study }

// `fitted` and `notes` make the chart that the hint is about. Pins aren't in the chart.
pub data Asked { hint: Hint, fitted: List<Teeth?>, notes: List<Notes>, is_explained: Bool = false }

// `on.show` is given the hint each time that it's asked for, even if it was showing already, and
// none when it goes.
pub helper hints(game: play, study: study, on.show: Asked?) {
  var asked: Asked? = none

  // A hint goes as soon as a sprocket, a note or a cross changes.
  pub live shown: Asked? = if @asked?.fitted == game.bench.fitted and @asked?.notes == game.notes {
    @asked
  } else {
    none
  }

  // It doesn't come back with an Undo, since its card would scroll the board away unasked.
  task forget {
    run while @shown is none

    @asked = none
    on.show(none)
  }

  pub fn ask() {
    if @shown is some(shown) {
      @asked = Asked { ..shown, is_explained: true }
    } else if find_hint(game.puzzle, game.bench, game.notes) is some(hint) {
      @asked = Asked { hint, fitted: game.bench.fitted, notes: game.notes }
      if hint.narrowing() is some(narrowing) { study.show(narrowing.clue) }
    }

    on.show(@shown)
  }

  pub fn follow() { game.follow(@shown?.hint else return) }
}
