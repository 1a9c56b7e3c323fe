// What an offer would do to the other waiting orders, and so whether it's safe.
import ./advice { Advice }
import ./day { Day, closing_time }
import ./insertion { Offer }
import ./orders { Order, Parcel }
import ./tally
import ./timetable { is_pushed_out }
import ./vans { Van }

// `newly_stranded` has the other orders that the offer would put at risk, with no van.
pub type Appraisal { pub readonly offer: Offer, pub readonly newly_stranded: List<Order> }

pub fn Appraisal.new(day: Day, offer: Offer) -> Appraisal {
  claim result.offer == offer

  appraise(day, [offer])[0]
}

pub fn Appraisal.is_safe(self) -> Bool {
  claim result
    == (@offer.is_safe_for_route()
      and @newly_stranded.is_empty()
      and @offer.cost.delivered < closing_time
      and every visit in @offer.after { not is_pushed_out(@offer.before, visit) })

  @is_otherwise_safe() and @newly_stranded.is_empty()
}

// Whether it would be safe, but for the orders that it strands.
pub fn Appraisal.only_strands(self) -> Bool {
  @is_otherwise_safe() and not @newly_stranded.is_empty()
}

fn Appraisal.is_otherwise_safe(self) -> Bool {
  @offer.is_safe_for_route()
    and not @offer.drop_off().is_after_hours()
    and @offer.pushed_out().is_empty()
}

// The offers have to be fresh. This finds the orders that `tally.newly_stranded` would, but that's
// too slow to ask of every card each minute.
pub fn appraise(day: Day, offers: [Offer]) -> List<Appraisal> {
  claim result.map(it => it.offer) == offers

  prospects = day.waiting().filter_map(parcel => prospect(day, parcel))
  offers.map(offer => Appraisal { offer, newly_stranded: newly_stranded_by(day, offer, prospects) })
}

// A waiting parcel that's neither missed nor at risk, and the vans whose routes it would safely
// fit.
data Prospect { parcel: Parcel, vans: List<Van> }

fn prospect(day: Day, parcel: Parcel) -> Prospect? {
  if tally.outcome(parcel, day.now) == :missed { return none }
  offers = advice.offers(day, parcel)
  if (try offers.first()).drop_off().is_late() { return none }
  Prospect { parcel, vans: offers.filter(it => it.is_safe_for_route()).map(it => it.van) }
}

fn newly_stranded_by(day: Day, offer: Offer, prospects: [Prospect]) -> List<Order> {
  // An offer changes just one route, so it can't strand a parcel that safely fits another.
  exposed =
    prospects.filter(it => it.vans.all(van => van == offer.van) and it.parcel != offer.parcel)
  if exposed.is_empty() { return [] }
  var after = copy day
  after.accept(offer) catch _ { panic("a fresh offer is never refused") }
  waiting =
    exposed.map(it => Advice { parcel: it.parcel, suggestion: advice.suggestion(after, it.parcel) })
  tally.stranded(waiting, day.now).map(parcel => parcel.order)
}
