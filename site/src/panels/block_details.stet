// One block of a street, and what closing or reopening it would do.
import icons { Icon }
import widgets/combobox { Combobox }
import ../attention
import ../desk
import ../rules/day { Day }
import ../rules/decisions
import ../rules/timetable
import ../rules/town { Block }
import ../rules/vans { Van }
import ../words
import ./parts { Heading, Stranding, VanBadge, VisitLine }

pub view BlockDetails(block: Block) {
  live is_closed = desk.day.roads.closed.has(block.id)

  <Heading>{block.street}</Heading>
  <p class="muted">{words.stretch(block)}</p>
  if desk.day.is_over() { return }
  if attention.preview is some(after) {
    <h3>
      if @is_closed { "If it reopens" } else { "If it closes" }
    </h3>
    <Effects after={after}/>
    <button
      class={
        if @is_closed and attention.harm.newly_stranded.is_empty() { "primary" } else { "danger" }
      }
      on.click={attention.go_ahead()}
    >
      <Icon name={icons.construction}/>
      if @is_closed { "Reopen this block" } else { "Close this block" }
    </button>
  } else {
    <p class="late">"It has to stay open, or part of the town would be cut off."</p>
  }
}

view Effects(after: Day) {
  live harm = attention.harm

  <p class="effect">
    <b>"{words.added_miles(decisions.added_distance(desk.day, after))}. "</b>
    if @harm.is_empty() { <span class="safe">"Makes no on-time stop late."</span> }
    if not @harm.newly_late.is_empty() {
      <span class="late">"{words.makes_late(@harm.newly_late)}."</span>" "
    }
    <Stranding orders={@harm.newly_stranded}/>
  </p>
  <ul class="tiles" aria-label="Stops that would shift">
    for van in Van.all {
      before = desk.day.visits(van)
      for visit in after.visits(van) key visit.stop {
        if timetable.shift(before, visit) == 0 { continue }
        <li class="van-stop"><VanBadge van={van}/><VisitLine visit={visit} before={before}/></li>
      }
    }
  </ul>
}

// This reaches a block without the pointer.
pub view StreetFinder() {
  var query = ""
  live matches =
    town.blocks.filter(block => block.street.lower_ascii().contains(@query.trim().lower_ascii()))

  <Combobox
    aria-label="Find a street"
    placeholder="Find a street to close"
    text={@query}
    options={@matches}
    mode={:auto_highlight}
    no_options="No street has that name."
    on.input={@query = value}
    on.pick={attention.look_at(:block(value.id))}
  >
    view row(block) {
      <span>"{block.street} "<small class="muted">{words.stretch(block)}</small></span>
    }
  </Combobox>
}
