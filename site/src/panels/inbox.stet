// The orders that are waiting for a van, each with the page's suggestion.
import icons { Icon }
import ../assistant
import ../attention
import ../commands
import ../desk
import ../order_drag
import ../rules/appraisals { Appraisal }
import ../rules/orders { Parcel }
import ../words
import ./parts { Journey, VanBadge, Verdict }
import ./report { Report }

pub view Inbox() {
  <section class="inbox side-panel" aria-label="Waiting orders" tabindex="-1">
    if desk.day.is_over() { <DayOver/> } else { <WaitingOrders/> }
  </section>
}

view DayOver() {
  var shows_report = true

  <h2>"The day is over"</h2>
  <button class="primary" on.click={@shows_report = true}>"See the report"</button>
  if @shows_report { <Report on.close={@shows_report = false}/> }
}

view WaitingOrders() {
  <h2>"Waiting for a van" <span class="badge">{desk.waiting.size}</span></h2>
  <label
    class="assistant"
    data-tip="Accepts each suggestion that breaks no promise. Pauses for an order that has none, and for one that would leave another at risk."
  >
    <input
      type="checkbox"
      role="switch"
      checked={assistant.is_on}
      on.change={assistant.switch(checked)}
    />
    "Accept the safe ones for me"
  </label>
  <button
    data-tip="Propose new routes for all the vans together (R)"
    aria-keyshortcuts="R"
    on.click={commands.run(:replan)}
  >
    <Icon name={icons.route}/>"Replan"
  </button>
  if desk.waiting.is_empty() {
    <p class="empty">
      if desk.day.has_more_orders() {
        "Every order has a van. More will come as the clock runs."
      } else {
        "That's the last of today's orders."
      }
    </p>
  }
  <ul class="tiles">
    for it in desk.waiting key it.parcel.order.id {
      <OrderCard
        parcel={it.parcel}
        suggested={desk.suggestions.first_where(other => other.offer.parcel == it.parcel)}
      />
    }
  </ul>
}

view OrderCard(parcel: Parcel, suggested: Appraisal?) {
  <li class="order" class.selected={attention.subject == :order(parcel.order.id)}>
    <button
      class="summary plain"
      on.pointerdown={order_drag.press(parcel.order.id, event)}
      on.click={attention.look_at(:order(parcel.order.id))}
    >
      <span class="heading">
        <b>{words.number(parcel.order)}</b>
        <span class="muted">{words.crates(parcel.order.crates)}</span>
        <span class="window" class.late={desk.day.now > parcel.order.due}>
          {words.window(parcel.order)}
        </span>
      </span>
      <Journey parcel={parcel}/>
    </button>
    <Suggestion parcel={parcel} suggested={suggested}/>
  </li>
}

// The suggestion can change just as she clicks, so only one that's safe can be accepted from here.
view Suggestion(parcel: Parcel, suggested: Appraisal?) {
  <div class="suggestion">
    if suggested is some(appraisal) {
      offer = appraisal.offer
      <VanBadge van={offer.van}/>
      <div class="terms">
        <b>{offer.van.driver}</b>" {words.added_miles(offer.cost.distance)}"
        <Verdict of={appraisal}/>
      </div>
      if appraisal.is_safe() {
        <button
          class="small primary"
          aria-label="Accept {words.number(parcel.order)}"
          on.click={attention.accept(offer)}
        >
          "Accept"
        </button>
      } else {
        <button
          class="small"
          aria-label="Review {words.number(parcel.order)}"
          on.click={attention.look_at(:order(parcel.order.id))}
        >
          "Review"
        </button>
      }
    } else {
      <span class="late">"No working van is large enough."</span>
    }
  </div>
}
