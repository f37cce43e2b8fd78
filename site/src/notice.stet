// The notice that a link didn't open the machine that it named.
import icons { Icon }
import ./rules/model { Serial }

const longest_name = 40

// There's no notice while this is empty.
var unknown_name = ""

pub fn report(name: Str) { @unknown_name = name }

pub fn dismiss() { @unknown_name = "" }

// A browser can keep a page that's been left, and would bring the notice back with it.
task dismiss_on_leaving {
  run while not @unknown_name.is_empty()

  await Window.wait_for(["pagehide"])
  dismiss()
}

pub view LinkNotice(opened: Serial) {
  if not @unknown_name.is_empty() {
    <div class="notice">
      // A name in a right-to-left script mustn't turn the rest of the sentence round.
      <p role="alert">
        "There's no machine called “" <bdi>{shortened(@unknown_name)}</bdi>
        "”, so this is {opened.title()}."
      </p>
      <button class="ghost icon" aria-label="Dismiss" on.click={dismiss()}>
        <Icon name={icons.x}/>
      </button>
    </div>
  }
}

fn shortened(name: Str) -> Text {
  if name.char_count() > longest_name { "{name.first_chars(longest_name)}…" } else { name }
}

expect shortened("é".repeat(40)) == "é".repeat(40)
expect shortened("é".repeat(41)) == "é".repeat(40) + "…"
