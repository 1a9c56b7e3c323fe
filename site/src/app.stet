import widgets/toasts
import ./map/plan { Plan }
import ./panels/details { Details }
import ./panels/inbox { Inbox }
import ./panels/top_bar { TopBar }

view Page() {
  <main class="desk">
    <TopBar/>
    <Inbox/>
    <Plan/>
    <Details/>
    <toasts.ToastList/>
  </main>
}
