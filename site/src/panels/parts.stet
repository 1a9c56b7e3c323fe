// Small pieces that several panels share.
import icons { Icon }
import ../attention
import ../desk
import ../rules/appraisals { Appraisal }
import ../rules/orders { Order, Parcel }
import ../rules/timetable { Visit }
import ../rules/vans { Van }
import ../words

pub view VanBadge(van: Van) {
  <span class="van-badge van-{van.name}" data-initial={van.initial()} aria-hidden="true"></span>
}

pub view Verdict(of: Appraisal) {
  <span class="verdict" class.safe={of.is_safe()} class.late={not of.is_safe()}>
    {words.verdict(of)}
  </span>
}

// These orders would be in no van's route, so no list of late stops has them.
pub view Stranding(orders: [Order]) {
  if not orders.is_empty() { <b class="stranding late">"{words.strands(orders)}."</b> }
}

pub view Journey(parcel: Parcel) {
  <span class="journey">
    <span class="from" class.late={parcel.place is :roadside(_)}>{words.origin(parcel)}</span>
    <span class="to">{words.address(parcel.order)}</span>
  </span>
}

pub view LockMark(order: Order) {
  if not desk.is_locked(order) { return }
  <span class="lock-mark" role="img" aria-label="Locked"><Icon name={icons.lock}/></span>
}

// `van` is the one that has the order now.
pub view LockButton(order: Order, van: Van, ...button) {
  live is_locked = desk.is_locked(order)

  <button
    aria-label={
      if @is_locked {
        "Unlock {words.number(order)}"
      } else {
        "Lock {words.number(order)} to {van.driver}"
      }
    }
    on.click={desk.decide(if @is_locked { :unlock(order.id) } else { :lock(order.id, van) })}
    ...
  >
    if @is_locked {
      <Icon name={icons.lock_open}/>"Unlock"
    } else {
      <Icon name={icons.lock}/>"Lock to {van.driver}"
    }
  </button>
}

pub view Heading(children: view()) {
  <header>
    <h2>children()</h2>
    <button class="ghost icon small" aria-label="Close details" on.click={attention.look_away()}>
      <Icon name={icons.x}/>
    </button>
  </header>
}

// A stop in a list, with how far it has moved since `before`.
pub view VisitLine(visit: Visit, before: [Visit]) {
  live shift = timetable.shift(before, visit)

  <span class="visit">
    <time class.late={visit.is_late()}>{words.time(visit.at)}</time>
    <span class="errand">
      <span class={if visit.stop.errand == :pickup { "from" } else { "to" }}>
        {words.errand(visit.stop)}
      </span>
      <LockMark order={visit.stop.order}/>
      if visit.is_after_hours() {
        <b class="late">", won't be made today"</b>
      } else if visit.is_late() {
        <b class="late">", {visit.minutes_late()} min late"</b>
      } else if visit.stop.errand == :drop_off {
        <span class="muted">", due by {words.time(visit.stop.order.due)}"</span>
      }
      <small>{words.place(visit.stop)}</small>
    </span>
    if @shift != 0 {
      <span class="shift" class.new={@shift is none}>{@shift.map(words.signed) else "new"}</span>
    }
  </span>
}
