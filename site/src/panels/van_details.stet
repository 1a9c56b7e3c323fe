// One van: what it carries, and its stops, which can be put in another order.
import icons { Icon }
import extra/sortable
import ../attention
import ../desk
import ../rules/day
import ../rules/decisions { Decision }
import ../rules/orders { Stop }
import ../rules/tally
import ../rules/vans { Van }
import ../words
import ./parts { Heading, Stranding, VanBadge, VisitLine }

pub view VanDetails(van: Van) {
  live cargo = desk.day.fleet.parcels.filter(parcel => parcel.place == :aboard(van))

  <Heading><VanBadge van={van}/>"{van.driver}'s van"</Heading>
  <dl class="facts">
    <dt>"Now"</dt><dd>{words.activity(desk.day, van)}</dd>
    <dt>"Load"</dt><dd>"{desk.day.fleet.load(van)} of {words.crates(van.capacity)}"</dd>
    <dt>"Aboard"</dt>
    <dd>
      if @cargo.is_empty() {
        "Nothing"
      } else {
        {words.numbers(@cargo.map(parcel => parcel.order))}
      }
    </dd>
    <dt>"Driven"</dt><dd>"{words.miles(desk.day.driver(van).driven)} miles"</dd>
  </dl>
  if desk.day.is_broken_down(van) or desk.day.is_over() { return }
  <h3>"Stops"</h3>
  <Stops van={van}/>
  <h3>"Trouble"</h3>
  <p class="hint">
    "A breakdown leaves its parcels at the next corner, for another van to collect. "
    "The repair takes {day.repair_minutes} minutes."
  </p>
  if decisions.try_out(desk.day, :break_down(van)) is some(after) {
    <Stranding orders={tally.newly_stranded(desk.day, after)}/>
  }
  <button on.click={desk.decide(:break_down(van))}><Icon name={icons.wrench}/>"Break down"</button>
}

view Stops(van: Van) {
  live stops: List<Stop> = desk.day.fleet.stops(van)
  live board =
    sortable.board([@stops], stop => stop, words.errand, on.move: desk.decide(moving(van, value)))
  live before = desk.day.visits(van)

  task preview_move {
    restart on @board.planned

    attention.try_out(@board.planned.map(move => moving(van, move)))
  }

  // A warning takes the hint's place, so that the list doesn't move under the pointer.
  <p class="hint" class.pinned={not attention.harm.newly_stranded.is_empty()}>
    if @stops.is_empty() {
      "It has none. Drag an order onto it."
    } else if attention.weighed is not none and attention.preview is none {
      <span class="late">"The van can't make its stops in that order."</span>
    } else if not attention.harm.newly_stranded.is_empty() {
      <Stranding orders={attention.harm.newly_stranded}/>
    } else {
      "Drag a stop to change the order."
    }
  </p>
  <sortable.Column board={@board} index={0} label="Stops" class="stops">
    view row(stop) {
      if attention.shown.visits(van).first_where(it => it.stop == stop) is some(visit) {
        <VisitLine visit={visit} before={@before}/>
      }
    }
  </sortable.Column>
}

fn moving(van: Van, move: sortable.Move<Stop>) -> Decision {
  :move_stop(van, move.from.index, move.to.index)
}
