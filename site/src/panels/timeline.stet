// Every van's coming stops along one axis of time. A preview slides them to where they would be.
import ../attention
import ../desk
import ../rules/orders { Minute }
import ../rules/timetable { Visit, handling_minutes }
import ../rules/vans { Van }
import ../words
import ./parts { LockMark, VanBadge }

const shortest_span = 90

// How many minutes the axis covers, which is enough for the last stop of any van.
live span = {
  last_visits = Van.all.filter_map(van => attention.shown.visits(van).last())
  end = last_visits.map(visit => visit.at + 10).max() else desk.day.now
  max(shortest_span, (end - desk.day.now).ceil_div(30) * 30)
}

fn percent(minutes: Int) -> F64 { F64(minutes) * 100.0 / F64(@span) }

pub view Timeline() {
  live step = if @span <= 180 { 15 } else { 60 }

  <section class="timeline" aria-label="Timeline">
    <div class="lane axis" aria-hidden="true">
      <span class="label">"Van and load"</span>
      <div class="track">
        for mark in desk.day.now / @step + 1..=(desk.day.now + @span) / @step {
          <Stretch class="mark" from={mark * @step} to={(mark + 1) * @step}>
            {words.time(mark * @step)}
          </Stretch>
        }
      </div>
    </div>
    for van in Van.all { <Lane van={van}/> }
  </section>
}

view Lane(van: Van) {
  live visits = attention.shown.visits(van)
  live loads = attention.shown.run(van).loads()

  <div
    class="lane van-{van.name}"
    class.featured={attention.van == van or attention.replan?.changes(van) == true}
  >
    <Label van={van}/>
    <div class="track">
      if @visits.is_empty() {
        <span class="idle" class.broken={desk.day.is_broken_down(van)}>
          {words.activity(desk.day, van)}
        </span>
      }
      for i, visit in @visits key visit.stop {
        sets_off = if i == 0 { desk.day.now } else { @visits[i - 1].at + handling_minutes }
        <Stretch class="leg" from={sets_off} to={visit.arrives} style.--load="{@loads[i]}"/>
        <Stretch class="wait" from={visit.arrives} to={visit.at}/>
        <Call visit={visit} shift={timetable.shift(desk.visits, visit)}/>
      }
    </div>
  </div>
}

view Label(van: Van) {
  live load = desk.day.fleet.load(van)

  <button class="label plain" on.click={attention.look_at(:van(van))}>
    <VanBadge van={van}/>
    <b>{van.driver}</b>
    <span class="hold" role="img" aria-label="{@load} of {van.capacity} crates">
      for slot in 0..van.capacity { <i class.full={slot < @load}></i> }
    </span>
  </button>
}

view Call(visit: Visit, shift: Int?) {
  live order = visit.stop.order

  if shift is some(minutes) and minutes != 0 {
    <Stretch
      class="ghost-stop"
      from={visit.at - minutes}
      to={visit.at - minutes + handling_minutes}
    />
  }
  <Stretch
    class="stop {visit.stop.errand.name}"
    class.overdue={visit.is_late()}
    class.featured={attention.subject == :order(@order.id)}
    from={visit.at}
    to={visit.at + handling_minutes}
    role="button"
    tabindex="0"
    aria-label={words.errand(visit.stop) + if desk.is_locked(@order) { ", locked" } else { "" }}
    data-tip={words.visit(visit)}
    on.keydown.enter={attention.look_at(:order(@order.id))}
    on.keydown.space.prevent={attention.look_at(:order(@order.id))}
    on.click={attention.look_at(:order(@order.id))}
  >
    "{@order.id + 1}"
    <LockMark order={@order}/>
    if shift is some(minutes) and minutes != 0 { <sup>{words.signed(minutes)}</sup> }
  </Stretch>
  if visit.stop.errand == :drop_off and @order.due >= desk.day.now {
    <Stretch class="promise" from={@order.opens} to={@order.due}/>
  }
}

view Stretch(from: Minute, to: Minute, children: view(), ...span) {
  <span style.left="{percent(from - desk.day.now)}%" style.width="{percent(to - from)}%" ...>
    children()
  </span>
}
