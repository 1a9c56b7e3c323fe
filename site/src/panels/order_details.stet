// One order: where its parcel is, or else each van's offer for it.
import ../attention
import ../desk
import ../rules/appraisals { Appraisal }
import ../rules/orders { Order, Parcel, RecountedCrates }
import ../words
import ./parts { Heading, Journey, LockButton, VanBadge, Verdict, VisitLine }

pub view OrderDetails(parcel: Parcel) {
  <Heading>"Order {words.number(parcel.order)}"</Heading>
  <div>
    <div class="addresses">
      <Journey parcel={parcel}/>
      if desk.day.can_recount(parcel.order.id) and not attention.is_recounting {
        <button class="small" on.click={attention.set_recounting(true)}>"Recount"</button>
      }
    </div>
    <p class="count muted">
      "{words.crates(parcel.order.crates)}, promised for {words.window(parcel.order)}"
    </p>
  </div>
  if attention.is_recounting { <Recount order={parcel.order}/> }
  if attention.is_assigning { <Choices/> } else { <Progress parcel={parcel}/> }
}

view Recount(order: Order) {
  var entered = ""
  var is_refused = false

  fn submit() {
    if @entered.trim().to_int() is some(number) and RecountedCrates.of(number) is some(crates) {
      attention.recount(order, crates)
    } else {
      @is_refused = true
    }
  }

  <form class="recount" on.submit={submit()}>
    <label>
      "Crates"
      <input
        inputmode="numeric"
        autocomplete="off"
        placeholder="1 to 8"
        aria-invalid={@is_refused}
        autofocus
        value={edit @entered}
        on.input={@is_refused = false}
      />
    </label>
    <button class="primary">"Save"</button>
    <button type="button" on.click={attention.set_recounting(false)}>"Cancel"</button>
    if @is_refused {
      <p class="late" role="alert">"A count has to be a whole number from 1 to 8."</p>
    }
  </form>
}

view Progress(parcel: Parcel) {
  live carrier = desk.day.fleet.van_for(parcel.order.id)

  <dl class="facts">
    <dt>"Now"</dt><dd>{words.whereabouts(parcel)}</dd>
    if @carrier is some(van) {
      <dt>"Van"</dt>
      <dd><button class="link" on.click={attention.look_at(:van(van))}>{van.driver}</button></dd>
    }
  </dl>

  driven_by = @carrier else return
  visits = desk.day.visits(driven_by)

  for visit in visits.filter(it => it.stop.order == parcel.order) key visit.stop {
    <VisitLine visit={visit} before={visits}/>
  }
  if parcel.pickup() is not none and not desk.day.is_over() {
    <LockButton order={parcel.order} van={driven_by}/>
    <button on.click={desk.decide(:take_back(parcel.order.id))}>"Take it back"</button>
  }
}

view Choices() {
  if attention.choices.is_empty() {
    <p class="late">"No working van is large enough. It has to wait for a repair."</p>
  }
  <ol class="tiles" aria-label="Choices" on.pointerleave={attention.point_at(none)}>
    for position, appraisal in attention.choices key position {
      <Choice position={position} appraisal={appraisal}/>
    }
  </ol>
}

view Choice(position: Int, appraisal: Appraisal) {
  live offer = appraisal.offer
  live is_chosen = position == attention.chosen
  live is_shortest = attention.choices.min_by(it => it.offer.cost.distance) == appraisal

  <li
    class="choice van-{@offer.van.name}"
    class.chosen={@is_chosen}
    on.pointerenter={attention.point_at(position)}
  >
    <button class="plain" aria-expanded={@is_chosen} on.click={attention.choose(position)}>
      <VanBadge van={@offer.van}/>
      <span class="terms">
        <b>{@offer.van.driver}</b>
        " {words.added_miles(@offer.cost.distance)}"
        if not @offer.drop_off().is_after_hours() { ", at {words.time(@offer.cost.delivered)}" }
        <Verdict of={appraisal}/>
      </span>
      if position == 0 {
        <span class="badge primary">"Best"</span>
      } else if @is_shortest {
        <span class="badge">"Shortest"</span>
      }
    </button>
    if @is_chosen { <Proposal appraisal={appraisal}/> }
  </li>
}

view Proposal(appraisal: Appraisal) {
  live offer = appraisal.offer

  <div class="proposal">
    <ol class="tiles" aria-label="{@offer.van.driver}'s stops with this order">
      for visit in @offer.after key visit.stop {
        <li><VisitLine visit={visit} before={@offer.before}/></li>
      }
    </ol>
    <button
      class={if appraisal.is_safe() { "primary" } else { "danger" }}
      on.click={attention.accept(@offer)}
    >
      "Give {words.number(@offer.parcel.order)} to {@offer.van.driver}"
    </button>
  </div>
}
