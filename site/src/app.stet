import ./map/plan { Plan }
import ./panels/top_bar { TopBar }

view Page() {
  <main class="desk">
    <TopBar/>
    <Plan/>
  </main>
}
