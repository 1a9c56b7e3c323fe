// The assistant's rules: which suggestions it takes, which orders it pauses for, and how often.
import ./advice { Advice, Round }
import ./appraisals { Appraisal }
import ./day { Day }
import ./orders { Minute, Order }
import ./shift { Shift }

// Goes round the waiting orders, accepting each suggestion that's safe, until none is.
pub fn take_safe_suggestions(edit shift: Shift) {
  claim never uses Day.replan

  loop {
    logged = shift.logbook.entries.size
    var round = Round(shift.day)
    while round.next(shift.day) is some(offer) {
      // The first test is much the quicker.
      if offer.is_safe_for_route() and Appraisal(shift.day, offer).is_safe() {
        shift.accept(offer) catch _ { panic("a fresh offer is never refused") }
      }
    }

    if shift.logbook.entries.size == logged { return }
  }
}

// Its two kinds of pause, each for the orders that the function of that name finds.
pub type Reason = passed_over | hard

// The orders whose suggestions would be safe, but for leaving others at risk.
pub fn passed_over(suggestions: [Appraisal]) -> List<Order> {
  suggestions.filter(it => it.only_strands()).map(it => it.offer.parcel.order)
}

// The orders that no van can take without a late stop.
pub fn hard(waiting: [Advice]) -> List<Order> {
  waiting.filter(it => it.suggestion?.is_safe_for_route() != true).map(it => it.parcel.order)
}

// It pauses just once for each of these, so that Play can carry on. An order that's passed over is
// one occasion all day, but a hard one is another in each spell. They go by the order's id, which a
// recount doesn't change, and by the day, since Undo can go back to another that has the same ids.
type Occasion = passed_over(day_number: Int, order: Int) | hard(Spell)

// The minute of each pause that it remembers.
pub type Pauses { made: Map<Occasion, Minute> }

pub fn Pauses.new() -> Pauses { Pauses { made: Map() } }

// Remembers a pause for each order that has had none on this occasion, and returns those orders.
pub fn Pauses.add_new(edit self, shift: Shift, reason: Reason, orders: [Order]) -> List<Order> {
  var added = List<Order>()
  for order in orders {
    occasion: Occasion = match reason {
      :passed_over => :passed_over(shift.logbook.day_number, order.id)
      :hard => :hard(spell_of(shift, order.id))
    }

    if @made.has(occasion) { continue }
    @made[occasion] = shift.day.now
    added.push(order)
  }

  added
}

// Forgets the pauses that are yet to happen, now that the day has gone back to this shift. The
// minute alone can't tell. She may break a van down, be told of its order and undo that, all at
// 9:00. If she breaks it down again, the spell has the same number, but she has to be told anew.
pub fn Pauses.forget_later(edit self, shift: Shift) {
  @made.retain(
    (occasion, at) => at <= shift.day.now and match occasion {
      :passed_over(_, _) => true
      :hard(spell) => spell.has_begun(shift)
    }
  )
}

// An order waits for a spell, until it's given a van, and for another each time that it loses one.
data Spell { day_number: Int, order: Int, times_given: Int }

// The spell that the order is waiting in, or else its next. It's read from the logbook, so going
// back to an earlier shift goes back to the same spell.
fn spell_of(shift: Shift, order: Int) -> Spell {
  // The decisions that accept many suggestions at once are only made before she takes over.
  times_given = shift.logbook.entries.count(entry => match entry.decision {
    :assign(given, _, _) => given == order
    :replan(routes) => routes.any(route => route.any(stop => stop.order == order))
    else => false
  })

  Spell { day_number: shift.logbook.day_number, order, times_given }
}

// Whether the order is waiting in this spell, or has come to the end of it.
fn Spell.has_begun(self, shift: Shift) -> Bool {
  latest = spell_of(shift, @order)
  if latest == self {
    return shift.day.waiting().any(parcel => parcel.order.id == @order)
  }

  latest.day_number == @day_number and latest.times_given > @times_given
}
