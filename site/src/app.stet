// Teeth on Every Sprocket. The address names the puzzle that's open, so any of them can be shared.
import router
import site
import widgets/dialog
import ./notice
import ./progress
import ./rules/model { Serial }
import ./shelf { address }
import ./work { Work }
import ./workshop { Workshop }

const config = site.Config { base: "./" }

// No button, key or task clears a machine's work until the player has said yes.
claim before Work.clear(_) { dialog.confirm returned true }

view Page() {
  // This is read once, so that another tab's choice can't change the puzzle in this one.
  var resumed = progress.last_opened
  live name = router.query("machine") else ""
  live named = Serial.from_slug(@name)
  live serial = @named else @resumed

  task remember {
    restart on @named

    if @named is none {
      notice.report(@name)
      router.replace(address(@serial))
    } else if @serial != @resumed {
      notice.dismiss()
    }

    progress.note_opened(@serial)
  }

  <Workshop key={@serial} serial={@serial}/>
}
