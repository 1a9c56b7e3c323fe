import widgets/toasts
import widgets/tooltips
import ./commands
import ./map/plan { Plan }
import ./order_drag { DraggedOrder }
import ./panels/details { Details }
import ./panels/inbox { Inbox }
import ./panels/overtaken { Overtaken }
import ./panels/timeline { Timeline }
import ./panels/top_bar { TopBar }

view Page() {
  <main
    class="desk"
    class.dragging={order_drag.is_lifted}
    on.keydown={commands.press(event)}
    on.touchmove={if order_drag.is_lifted { event.prevent_default() }}
  >
    <TopBar/>
    <Inbox/>
    <Plan/>
    <Details/>
    <Timeline/>
    <DraggedOrder/>
    <commands.Help/>
    <Overtaken/>
    <tooltips.Tooltips/>
    <toasts.ToastList/>
  </main>
}
