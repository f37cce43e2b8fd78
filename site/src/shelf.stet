// The links to other puzzles: one for each model, and the numbers on either side of this one.
import icons { Icon }
import ./progress
import ./rules/model { Model, Serial }

pub fn address(serial: Serial) -> Href { "?machine={serial.slug()}" }

pub view Shelf(open: Serial) {
  <nav aria-label="Machines">
    <div class="models">
      for model in Model.all { <ModelLink model={model} open={open}/> }
    </div>
    <div class="numbers">
      <StepLink to={open.plus(-1)} label="Previous machine">
        <Icon name={icons.chevron_left}/>
      </StepLink>
      <span class="serial">
        "No. {open.number}"
        if progress.has_solved(open) {
          <span class="tick" role="img" aria-label="solved">" ✓"</span>
        }
      </span>
      <StepLink to={open.plus(1)} label="Next machine"><Icon name={icons.chevron_right}/></StepLink>
    </div>
  </nav>
}

view ModelLink(model: Model, open: Serial) {
  live is_open = model == open.model
  live solved = progress.count_solved(model)

  <a
    href={address(if @is_open { open } else { progress.first_unsolved(model) })}
    aria-current={if @is_open { "page" }}
    data-model={model.name}
  >
    {model.title}
    <small>
      if @solved > 0 { "{@solved} solved" } else { "{model.shafts} shafts" }
    </small>
  </a>
}

view StepLink(to: Serial?, label: Str, children: view()) {
  if to is some(serial) {
    <a class="button ghost icon" href={address(serial)} aria-label={label}>children()</a>
  } else {
    <button class="ghost icon" aria-label={label} disabled>children()</button>
  }
}
