// How the page writes times, distances, places and news.
import ./rules/appraisals { Appraisal }
import ./rules/day { Day, Refusal, closing_time }
import ./rules/decisions { Decision }
import ./rules/fleet { Unworkable }
import ./rules/harm { Harm }
import ./rules/orders { Minute, Order, Parcel, Stop }
import ./rules/replans { Move, Replan }
import ./rules/timetable { Visit, breaks_promise, is_later_still, is_pushed_out }
import ./rules/town { Block, Distance, Junction }
import ./rules/vans { Van }

pub fn time(minute: Minute) -> Text { "{minute / 60}:{(minute % 60).zero_pad(2)}" }

// To the nearest tenth of a mile.
pub fn miles(distance: Distance) -> Text {
  tenths = (distance.abs() + 5) / 10
  "{if distance < 0 and tenths > 0 { "−" } else { "" }}{tenths / 10}.{tenths % 10}"
}

pub fn added_miles(distance: Distance) -> Text {
  "{if distance > -5 { "+" } else { "" }}{miles(distance)} mi"
}

pub fn signed(minutes: Int) -> Text {
  if minutes < 0 { "−{-minutes}" } else { "+{minutes}" }
}

pub fn number(order: Order) -> Text { number_for(order.id) }

fn number_for(id: Int) -> Text { "#{id + 1}" }

pub fn numbers(several: [Order]) -> Text { several.map(number).join(", ") }

pub fn window(order: Order) -> Text { "{time(order.opens)}–{time(order.due)}" }

pub fn crates(count: Int) -> Text { count.with_noun("crate", "crates") }

// The house number is only for show.
pub fn address(order: Order) -> Text { "{order.to * 7 % 97 + 1} {town.street_at(order.to)}" }

pub fn origin(parcel: Parcel) -> Text {
  if parcel.place is :roadside(junction) { roadside(junction) } else { shop(parcel.order.from) }
}

pub fn errand(stop: Stop) -> Text {
  "{if stop.errand == :pickup { "Collect" } else { "Deliver" }} {number(stop.order)}"
}

pub fn place(stop: Stop) -> Text {
  if stop.errand == :drop_off { return address(stop.order) }
  if stop.junction == stop.order.from { shop(stop.junction) } else { roadside(stop.junction) }
}

fn shop(junction: Junction) -> Text { town.shops.get(junction) else town.street_at(junction) }

fn roadside(junction: Junction) -> Text { "Roadside, {town.street_at(junction)}" }

// Tells a block from the others of its street, by the streets that it runs between.
pub fn stretch(block: Block) -> Text {
  match (cross_street(block, block.from), cross_street(block, block.to)) {
    (some(from), some(to)) => "{from} to {to}"
    (some(from), none) => "After {from}"
    (none, some(to)) => "Before {to}"
    (none, none) => "Between corners"
  }
}

fn cross_street(block: Block, junction: Junction) -> Text? {
  town.blocks.first_where(other => other.street != block.street and other.touches(junction))?.street
}

pub fn makes_late(visits: [Visit]) -> Text {
  claim every it in visits {
    if it.is_late() { names(result, it) }
  }

  "Makes " + visits.map(late_by).join(", ")
}

fn late_by(it: Visit) -> Text { "{number(it.stop.order)} late by {it.minutes_late()} min" }

// Whether the text gives the stop's order, and how late it will be.
spec fn names(text: [u8], it: Visit) -> Bool {
  text.contains("#{it.stop.order.id + 1} late by {it.at - it.stop.order.due} min")
}

pub fn strands(several: [Order]) -> Text { "Leaves {numbers(several)} at risk, with no van" }

pub fn dilemma(it: Appraisal) -> Text {
  giving = "Giving {number(it.offer.parcel.order)} to {it.offer.van.driver}"
  "{giving} would leave {numbers(it.newly_stranded)} at risk."
}

pub fn whereabouts(parcel: Parcel) -> Text {
  match parcel.place {
    :shop => "At the shop"
    :roadside(_) => "At the roadside"
    :aboard(van) => "In {van.driver}'s van"
    :delivered(van, at) => {
      outcome = if at <= parcel.order.due { "on time" } else { "{at - parcel.order.due} min late" }
      "Delivered by {van.driver} at {time(at)}, {outcome}"
    }
  }
}

pub fn visit(it: Visit) -> Text {
  promise = if it.stop.errand == :drop_off { ", promised for {window(it.stop.order)}" } else { "" }
  warning = if it.is_after_hours() { ", won't be made today" } else { "" }
  "{time(it.at)} {errand(it.stop)} at {place(it.stop)}{promise}{warning}"
}

pub fn activity(day: Day, van: Van) -> Text {
  driver = day.driver(van)
  match driver.activity {
    :driving(block) => "Driving along {town.blocks[block].street}"
    :handling(stop) if stop.errand == :pickup => "Loading {number(stop.order)}"
    :handling(stop) => "Delivering {number(stop.order)}"
    :broken_down => "Broken down until {time(driver.free_at)}"
    :standing if day.fleet.stops(van).is_empty() => "Free, on {town.street_at(driver.junction)}"
    :standing => "On {town.street_at(driver.junction)}"
  }
}

// What the offer does to promises: those that it breaks, its own, those that were already late, and
// those that have no van.
pub fn verdict(appraisal: Appraisal) -> Text {
  // The brief's rule, in the very words that she reads.
  claim every it in appraisal.offer.after {
    if breaks_promise(appraisal.offer.before, it) { names(result, it) }
  }

  claim (result == "Breaks no promise") == appraisal.is_safe()
  claim if appraisal.offer.drop_off().is_late() and appraisal.offer.cost.delivered < closing_time {
    result.contains(
      "Arrives {appraisal.offer.drop_off().at - appraisal.offer.parcel.order.due} min late"
    )
  }

  claim every it in appraisal.offer.after {
    if is_later_still(appraisal.offer.before, it) { result.contains("#{it.stop.order.id + 1}") }
  }

  claim every it in appraisal.newly_stranded { result.contains("#{it.id + 1}") }

  // She's told of each parcel that the day would end too soon for, because of this offer.
  claim if appraisal.offer.cost.delivered >= closing_time {
    result.contains("#{appraisal.offer.parcel.order.id + 1} won't be delivered today")
  }

  claim every it in appraisal.offer.after {
    if is_pushed_out(appraisal.offer.before, it) {
      result.contains("#{it.stop.order.id + 1}") and result.contains("past the day's end")
    }
  }

  if appraisal.is_safe() { return "Breaks no promise" }
  offer = appraisal.offer
  var harms = List<Text>()
  if not offer.newly_late.is_empty() { harms.push(makes_late(offer.newly_late)) }
  if offer.drop_off().is_after_hours() {
    harms.push("{number(offer.parcel.order)} won't be delivered today")
  } else if offer.drop_off().is_late() {
    harms.push("Arrives {offer.drop_off().minutes_late()} min late")
  }

  later_still = offer.later_still().map(it => it.stop.order)
  if not later_still.is_empty() { harms.push("Makes {numbers(later_still)} later still") }
  pushed_out = offer.pushed_out().map(it => it.stop.order)
  if not pushed_out.is_empty() {
    harms.push("Pushes {numbers(pushed_out)} past the day's end")
  }

  if not appraisal.newly_stranded.is_empty() { harms.push(strands(appraisal.newly_stranded)) }
  harms.join(". ")
}

pub fn move(it: Move) -> Text {
  match it.from {
    none => "{number(it.order)} to {it.to.driver}"
    some(from) if from == it.to => "{number(it.order)} moves within {from.driver}'s route"
    some(from) => "{number(it.order)} from {from.driver} to {it.to.driver}"
  }
}

// A sentence for each harm that the replan does, or that it can't mend.
pub fn harms(replan: Replan) -> List<Text> {
  // It names each stop that it turns from on time to late, whichever van had that before.
  claim every van: Van {
    every it in replan.after.visits(van) {
      if any former: Van { breaks_promise(replan.before.visits(former), it) } {
        result.first() is some(sentence) and names(sentence, it)
      }
    }
  }

  var found = List<Text>()
  (newly_late, arrivals) = (replan.newly_late(), replan.late_arrivals())
  if not newly_late.is_empty() { found.push("{makes_late(newly_late)}.") }
  if not arrivals.is_empty() { found.push("Delivers {arrivals.map(late_by).join(", ")}.") }
  for (it, minutes) in replan.retimed() {
    if minutes > 0 { found.push(retimed(it, minutes)) }
  }

  unmade = replan.after_hours().map(it => it.stop.order).sorted_by(order => order.id)
  if not unmade.is_empty() { found.push("{numbers(unmade)} won't be delivered today.") }
  left = replan.after.waiting()
  if not left.is_empty() { found.push(too_large(left)) }
  found
}

// A sentence for each late stop that the replan brings forward.
pub fn gains(replan: Replan) -> List<Text> {
  replan.retimed()
    .filter(((_, minutes)) => minutes < 0)
    .map(((it, minutes)) => retimed(it, minutes))
}

fn retimed(it: Visit, minutes: Int) -> Text {
  change = "{minutes.abs()} min {if minutes < 0 { "earlier" } else { "later" }}"
  outcome = if it.is_after_hours() {
    "won't be delivered today"
  } else if it.is_late() {
    "is now {it.minutes_late()} min late"
  } else {
    "is now on time"
  }

  "{number(it.stop.order)} is {change}, and {outcome}."
}

pub fn too_large(left: [Parcel]) -> Text {
  named = numbers(left.map(parcel => parcel.order))
  "{named} {if left.size == 1 { "stays" } else { "stay" }} waiting. No working van is large enough."
}

// The news of a decision, and then a sentence for each harm that it did.
pub fn notice(decision: Decision, warnings: [Text]) -> Text {
  ([news(decision)] + warnings).join(" ")
}

fn news(decision: Decision) -> Text {
  match decision {
    :assign(order, van, _) => "{van.driver} takes {number_for(order)}."
    :dispatch_morning => "The safe suggestions are accepted."
    :accept_all => "Every suggestion is accepted."
    :take_back(order) => "{number_for(order)} is waiting for a van again."
    :move_stop(van, _, _) => "{van.driver} has the new route."
    :close(block) => "{town.blocks[block].street} is closed."
    :reopen(block) => "{town.blocks[block].street} is open again."
    :break_down(van) => "{van.driver}'s van has broken down."
    :lock(order, van) => "{number_for(order)} is locked to {van.driver}."
    :unlock(order) => "{number_for(order)} is unlocked."
    :replan(_) => "The vans have their new routes."
    :recount(order, count) => "{number_for(order)} now has {crates(count)}."
  }
}

pub fn warnings(harm: Harm) -> List<Text> {
  var found = List<Text>()
  if harm.overload is some(it) {
    fate = if it.was_locked { "unlocked and waiting" } else { "waiting" }
    found.push("That would overload {it.van.driver}'s van, so it's {fate} for a van again.")
  }

  if not harm.newly_late.is_empty() { found.push("{makes_late(harm.newly_late)}.") }
  if not harm.newly_stranded.is_empty() { found.push("{strands(harm.newly_stranded)}.") }
  found
}

pub table refusal(reason: Refusal) -> Str {
  :out_of_date   => "The vans have moved on since then. Take another look."
  :broken_down   => "That van has broken down."
  :cuts_off_town => "That would cut part of the town off."
}

pub table unworkable(reason: Unworkable) -> Str {
  :out_of_order => "A parcel has to be picked up before it's delivered."
  :overloaded   => "That would overload the van."
  :taken        => "Another van has that order."
  :not_lockable => "An order can be locked only to the van that's going to collect it."
  :fixed        => "Locked orders and parcels aboard have to keep their van and their order."
  :abandoned    => "That would leave an order without the van that it had."
  :collected    => "That parcel was counted when it was collected."
}

expect time(545) == "9:05" and time(780) == "13:00"
expect [4, 5, 1296, -4, -26].map(miles) == ["0.0", "0.1", "13.0", "0.0", "−0.3"]
expect Set.of(town.blocks.map(it => "{it.street} {stretch(it)}")).size == town.blocks.size
