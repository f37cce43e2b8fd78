import test_tabs { css, open_tab, role, wait }
import ./rules/model { Model, last_number }
import ./testing/machines { arranged, open_machine, whisk_answer }
import ./testing/screen { hubs }
import ./testing/steps { fit }

with test_tabs

test "the links open other machines, and Back returns" {
  tab = open_tab("/")
  expect tab.address() == "/?machine=whisk-1" and tab.is_disabled("Previous machine")
  tab.click(css("[data-model=loom]"))
  expect tab.title() == "Loom No. 1 · Teeth on Every Sprocket" and tab.count(css(".gauge")) == 6
  tab.click("Next machine")
  expect tab.address() == "/?machine=loom-2"
  tab.back()
  tab.back()
  expect hubs(tab) == "A1 A2 B1 B2 B3 C1 C2"
}

test "a sprocket that's in the hand doesn't follow to another machine" {
  tab = open_tab("/")
  tab.click("14 teeth")
  tab.click("Next machine")
  tab.click("Seat A1, empty")
  expect tab.count(css(".sprocket")) == 0
}

test "an address that names no machine opens the last one" {
  open_tab("/?machine=lathe-3").close()
  expect open_tab(each("/", "/?machine=loom-0", "/?machine=mill-1")).address()
    == "/?machine=lathe-3"
}

test "a link with capitals opens the same machine, with the same save" {
  tab = open_tab("/?machine=loom-7")
  fit(tab, "A1=8")
  tab.visit("/?machine=lathe-3")
  tab.visit("/?machine={each("LOOM-7", "Loom-7")}")
  expect tab.title() == "Loom No. 7 · Teeth on Every Sprocket" and hubs(tab).starts_with("8 A2")
  expect tab.count(role(:alert)) == 0
}

test "a solved machine is counted once, and its model's link moves on" {
  tab = open_tab("/")
  fit(tab, "{whisk_answer} A1=10 A1=14")
  expect tab.texts(css(".serial")) == ["No. 1 ✓"]
  tab.click(css("[data-model=lathe]"))
  tab.reload()
  expect tab.texts(css(".models small")) == ["1 solved", "4 shafts", "6 shafts", "8 shafts"]
  tab.click(css("[data-model=whisk]"))
  expect tab.texts(css(".serial")) == ["No. 2"]
}

test "machines that are solved in two tabs at once are all counted, each under its own model" {
  set_time_limit(120s)
  first = open_tab("/?machine=whisk-1")
  fit(first, whisk_answer.replace(" C2=16", ""))
  all_but_d2 = arranged("lathe-1", "A1=16 A2=10 B1=15 B2=24 C1=8 C2=14 C3=12 D1=6")
  second = open_machine("lathe-1", work: all_but_d2)
  fit(first, "C2=16")
  fit(second, "D2=21")
  for tab in [first, second] {
    wait(100ms)
    expect tab.texts(css(".models small")) == ["1 solved", "1 solved", "6 shafts", "8 shafts"]
  }

  expect first.address() == "/?machine=whisk-1"
  first.click(css("[data-model=loom]"))
  expect first.texts(css(".serial")) == ["No. 1"]
}

test "the last machine has no next one" {
  tab = open_tab("/?machine=whisk-9998")
  tab.click("Next machine")
  expect tab.address() == "/?machine=whisk-9999" and tab.is_disabled("Next machine")
}

test "a long number doesn't push the next machine's link off a phone's screen" {
  tab = open_tab("/")
  tab.store(:local, "teeth/progress", `{"solved":[{"model":"orrery","number":2650}]}`)
  tab.visit("/?machine=orrery-2650")
  tab.resize(360, 740)
  link = tab.bounding_box("Next machine")
  expect link.x + link.width <= 360.0
}

test "the page fits any phone, with the longest number and a hundred of each model solved" {
  set_time_limit(120s)
  solved = Model.all.flat_map(model => {
    List.filled_by(100, at => "\{\"model\":\"{model.name}\",\"number\":{last_number - at}\}")
  })

  tab = open_tab("/")
  tab.store(:local, "teeth/progress", "\{\"solved\":[{solved.join(",")}]\}")
  tab.visit("/?machine=whisk-{last_number}")
  expect tab.texts(css(".models small")).all(text => text == "100 solved")
  for width in [320, 360, 390, 430] {
    tab.resize(width, 740)
    expect not tab.overflows_horizontally(css("html"))
  }
}
