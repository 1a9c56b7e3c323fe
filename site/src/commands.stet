// The commands that the keys, the top bar and the report share.
import widgets/dialog { Dialog }
import widgets/shortcuts
import widgets/toasts
import ./assistant
import ./attention
import ./clock { Speed }
import ./desk
import ./order_drag
import ./rules/appraisals { Appraisal }
import ./words

pub type Command =
  | play
  | speed(Speed)
  | next_order
  | replan
  | undo
  | dismiss
  | help
  | skip_ahead
  | start_day(Int)
  | catch_up

const keys: List<shortcuts.Command<Command>> = [
  shortcuts.Command { id: :play, label: "Play or pause", keys: "p" },
  shortcuts.Command { id: :speed(:steady), label: "A minute a second", keys: "1" },
  shortcuts.Command { id: :speed(:brisk), label: "Faster", keys: "2" },
  shortcuts.Command { id: :speed(:racing), label: "Fastest", keys: "3" },
  shortcuts.Command { id: :next_order, label: "Look at the next waiting order", keys: "n" },
  shortcuts.Command { id: :replan, label: "Replan all the vans", keys: "r" },
  shortcuts.Command { id: :undo, label: "Go back to before your last decision", keys: "mod+z" },
  shortcuts.Command { id: :dismiss, label: "Close the details, or cancel a drag", keys: "escape" },
  shortcuts.Command { id: :help, label: "Show these keys", keys: "?" },
]

var listener = shortcuts.Listener()

pub fn press(event: KeyEvent) {
  if @listener.press(event, keys) is some(command) { run(command) }
}

pub fn run(command: Command) {
  match command {
    :play => clock.play_or_pause()
    :speed(speed) => clock.set_speed(speed)
    :next_order => look_at_next_order()
    :replan => look_at_replan()
    :undo => if desk.can_undo { jump_in_time(() => desk.go_back()) }
    :skip_ahead => jump_in_time(() => skip_ahead())
    :start_day(number) => {
      jump_in_time(() => desk.start_day(number))
      assistant.forget_pauses()
    }
    :catch_up => jump_in_time(() => desk.catch_up())
    :dismiss => dismiss()
    :help => if not order_drag.is_lifted { attention.set_help(true) }
  }
}

fn dismiss() {
  order_drag.cancel()
  attention.look_away()
}

// Whatever she was looking at or holding may not exist at the other time.
fn jump_in_time(jump: fn()) {
  dismiss()
  clock.pause()
  jump()
  assistant.forget_later_pauses()
}

fn skip_ahead() {
  offer = desk.skip() else return
  attention.look_at(:order(offer.parcel.order.id))
  Window.focus("details")
  news = "Stopped at {offer.van.driver}'s offer for {words.number(offer.parcel.order)}."
  toasts.show("{news} {words.verdict(Appraisal(desk.day, offer))}.", kind: :warning)
}

fn look_at_next_order() {
  waiting = desk.day.waiting().map(parcel => parcel.order.id)
  if waiting.is_empty() or order_drag.is_lifted { return }
  current = waiting.find_where(id => attention.subject == :order(id))
  next = if current is some(position) { (position + 1) % waiting.size } else { 0 }
  attention.look_at(:order(waiting[next]))
  Window.focus("details")
}

fn look_at_replan() {
  if desk.day.is_over() or order_drag.is_lifted { return }
  attention.look_at(:replan)
  Window.focus("details")
}

pub view Help() {
  if not attention.shows_help { return }
  <Dialog aria-label="Keys" on.close={attention.set_help(false)}>
    <h2>"Keys"</h2>
    <shortcuts.Sheet commands={keys}/>
    <footer><button on.click={attention.set_help(false)}>"Close"</button></footer>
  </Dialog>
}
