import widgets/toasts
import widgets/tooltips
import ./map/plan { Plan }
import ./panels/details { Details }
import ./panels/inbox { Inbox }
import ./panels/timeline { Timeline }
import ./panels/top_bar { TopBar }

view Page() {
  <main class="desk">
    <TopBar/>
    <Inbox/>
    <Plan/>
    <Details/>
    <Timeline/>
    <tooltips.Tooltips/>
    <toasts.ToastList/>
  </main>
}
