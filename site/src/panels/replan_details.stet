// A replan: what it would do to promises, the orders that it gives or moves, and the new routes.
import ../attention
import ../desk
import ../rules/decisions
import ../rules/replans { Replan }
import ../rules/vans { Van }
import ../words
import ./parts { Heading, LockButton, LockMark, VanBadge, VisitLine }

pub view ReplanDetails() {
  <Heading>"Replan"</Heading>
  if attention.replan is some(replan) {
    <Proposal replan={replan}/>
  } else {
    <p role="status">"Found nothing better than the routes that the vans have."</p>
    if not desk.waiting.is_empty() { <p class="late">{words.too_large(desk.day.waiting())}</p> }
    <Locks/>
  }
}

view Proposal(replan: Replan) {
  <Effects replan={replan}/>
  <h3>"Orders"</h3>
  <ul class="tiles moves" aria-label="Orders given or moved">
    for move in replan.moves() {
      <li class="van-stop">
        <VanBadge van={move.to}/><span class="line">{words.move(move)}</span>
        if move.from is some(van) { <LockButton class="small" order={move.order} van={van}/> }
      </li>
    }
  </ul>
  <Locks/>
  for van in Van.all {
    if replan.changes(van) { <NewRoute replan={replan} van={van}/> }
  }
  <footer>
    <button
      class={if words.harms(replan).is_empty() { "primary" } else { "danger" }}
      on.click={attention.adopt(replan)}
    >
      "Accept the replan"
    </button>
    <button aria-label="Dismiss the replan" on.click={attention.look_away()}>"Dismiss"</button>
  </footer>
}

view Effects(replan: Replan) {
  live harms = words.harms(replan)

  <div class="effects" role="status">
    <p><b>{words.added_miles(decisions.added_distance(replan.before, replan.after))}</b></p>
    if @harms.is_empty() { <p class="safe">"Makes nothing late."</p> }
    for harm in @harms { <p class="late">{harm}</p> }
    for gain in words.gains(replan) { <p>{gain}</p> }
  </div>
}

// A locked order has a line too, so that she can unlock it from here.
view Locks() {
  if desk.day.fleet.locked.is_empty() { return }
  <ul class="tiles locks" aria-label="Locked orders">
    for id in desk.day.fleet.locked {
      order = desk.day.fleet.parcels[id].order
      van = desk.day.fleet.van_for(id) else panic("a locked order has a van")
      <li class="van-stop">
        <VanBadge van={van}/>
        <span class="line">
          "{words.number(order)} stays with {van.driver}"<LockMark order={order}/>
        </span>
        <LockButton class="small" order={order} van={van}/>
      </li>
    }
  </ul>
}

view NewRoute(replan: Replan, van: Van) {
  live visits = replan.after.visits(van)

  <h3 class="van-stop"><VanBadge van={van}/>"{van.driver}'s stops"</h3>
  if @visits.is_empty() { <p class="hint">"None are left."</p> }
  <ol class="tiles" aria-label="{van.driver}'s stops after the replan">
    for visit in @visits key visit.stop {
      <li><VisitLine visit={visit} before={desk.visits}/></li>
    }
  </ol>
}
