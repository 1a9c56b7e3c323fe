// What the side panel shows while nothing is selected.
import ../attention
import ../desk
import ../rules/town
import ../words
import ./block_details { StreetFinder }
import ./parts { VanBadge, VisitLine }

pub view Overview() {
  <h2>"Promises at risk"</h2>
  <AtRisk/>
  <h3>"Closed streets"</h3>
  for id in desk.day.roads.closed {
    <button class="closure" on.click={attention.look_at(:block(id))}>
      "{town.blocks[id].street} "<small class="muted">{words.stretch(town.blocks[id])}</small>
    </button>
  }
  <StreetFinder/>
  <h3>"How to dispatch"</h3>
  <ol class="steps">
    <li>
      <b>"Drag an order onto a van"</b>
      ", or accept the suggestion. Click an order to compare every van."
    </li>
    <li><b>"Replan"</b>" to fit every order at once, moving others if that helps."</li>
    <li><b>"Press Play."</b>" New orders come in until about half past one."</li>
    <li><b>"Make trouble."</b>" Click a street to close it, or a van to break it down."</li>
  </ol>
  <ul class="legend hint" aria-label="Key">
    <li class="unassigned">"Waiting for a van"</li>
    <li class="pickup">"Pickup"</li>
    <li class="overdue">"Late drop-off"</li>
    <li class="drop-off">"Drop-off"</li>
  </ul>
}

view AtRisk() {
  if desk.running_late.is_empty() and desk.stranded.is_empty() {
    <p class="hint">"None just now. An order shows here if it's heading past its window."</p>
  }
  for visit in desk.running_late key visit.stop {
    van = desk.day.fleet.van_for(visit.stop.order.id) else continue
    <button class="van-stop plain" on.click={attention.look_at(:order(visit.stop.order.id))}>
      <VanBadge van={van}/><VisitLine visit={visit} before={desk.running_late}/>
    </button>
  }
  for parcel in desk.stranded key parcel.order.id {
    <button class="stranded plain" on.click={attention.look_at(:order(parcel.order.id))}>
      <b class="order-tag">{words.number(parcel.order)}</b>
      <span>"has no van, and is due by {words.time(parcel.order.due)}"</span>
    </button>
  }
}
