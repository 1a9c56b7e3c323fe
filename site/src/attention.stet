// What the dispatcher is looking at, and the decision that she's weighing. None of it is saved.
import ./desk
import ./rules/advice
import ./rules/appraisals { Appraisal, appraise }
import ./rules/day { Day }
import ./rules/decisions { Decision }
import ./rules/harm { Harm }
import ./rules/insertion { Offer }
import ./rules/orders { Order, Parcel, RecountedCrates }
import ./rules/replans { Replan }
import ./rules/vans { Van }

pub type Subject = nothing | order(Int) | van(Van) | block(Int) | replan

pub var subject = Subject.nothing

// These are positions in `choices`. Pointing at one previews it without choosing it.
pub var chosen = 0
var pointed_at: Int? = none

// The move of a stop that she has lifted and not yet put down.
var trial: Decision? = none

// Whether she's entering a new count for the order that she's looking at.
pub var is_recounting = false

// Whether the list of keys is open, over everything else.
pub var shows_help = false

pub live parcel: Parcel? = if @subject is :order(id) {
  desk.day.fleet.parcels.get(id)
} else {
  none
}

pub live is_assigning = @parcel is some(it) and desk.day.is_waiting(it) and not desk.day.is_over()

pub live choices: List<Appraisal> = if @is_assigning and @parcel is some(it) {
  appraise(desk.day, advice.choices(desk.day, it))
} else {
  []
}

pub live appraisal: Appraisal? = @choices.get(@pointed_at else @chosen)
pub live offer: Offer? = @appraisal?.offer

// It follows the day, so a lock or any other decision replans at once.
pub live replan: Replan? = if @subject == :replan { replans.propose(desk.day) } else { none }

// The van whose route stands out.
pub live van: Van? = match @subject {
  :order(id) => if @offer is some(offer) { offer.van } else { desk.day.fleet.van_for(id) }
  :van(it) => it
  :block(_) | :replan | :nothing => none
}

pub live weighed: Decision? = match @subject {
  :order(_) => @offer.map(decisions.accepting)
  :van(_) => @trial
  :block(id) => if desk.day.roads.closed.has(id) { :reopen(id) } else { :close(id) }
  :replan | :nothing => none
}

// A replan that found nothing counts too, since a minute later it might find something.
pub live is_deciding = @weighed is not none or @subject == :replan or @is_recounting

// The day as that decision, or the replan, would leave it. The plan and the timeline draw `shown`.
pub live preview: Day? = if @weighed is some(decision) {
  decisions.try_out(desk.day, decision)
} else {
  @replan?.after
}

pub live shown: Day = @preview else desk.day

// A phone may not have the plan in view, so the panel where she decides has to warn of this too.
pub live harm: Harm = if @preview is some(after) { Harm(desk.day, after) } else { Harm {} }

pub fn is_in_background(other: Van) -> Bool { @van is some(featured) and featured != other }

// The position of the van's cheapest offer, if it can take the order.
pub fn choice_for(wanted: Van) -> Int? {
  its_own = @choices.filter(it => it.offer.van == wanted)
  @choices.find(try its_own.min_by(it => it.offer.cost.rank(:promises)))
}

pub fn look_at(next: Subject) {
  (@subject, @chosen, @pointed_at, @trial, @is_recounting) = (next, 0, none, none, false)
}

pub fn look_away() { look_at(:nothing) }

pub fn choose(choice: Int) { @chosen = choice }

pub fn point_at(choice: Int?) { @pointed_at = choice }

pub fn try_out(decision: Decision?) { @trial = decision }

pub fn accept(accepted: Offer) {
  desk.accept(accepted)

  // The choices for any other order have changed, so a position in them no longer means the same.
  @chosen = 0
  if @subject == :order(accepted.parcel.order.id) { look_away() }
}

pub fn adopt(accepted: Replan) {
  desk.adopt(accepted)
  look_away()
}

pub fn set_help(is_wanted: Bool) { @shows_help = is_wanted }

pub fn set_recounting(is_wanted: Bool) { @is_recounting = is_wanted }

pub fn recount(order: Order, crates: RecountedCrates) {
  @is_recounting = false
  if crates == order.crates { return }
  desk.decide(:recount(order.id, crates))

  // The order's choices have changed, so she starts again from the best.
  look_at(@subject)
}

pub fn go_ahead() {
  desk.decide(@weighed else return)
  look_away()
}
