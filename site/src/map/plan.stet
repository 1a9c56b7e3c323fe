// The street plan. The scenery is a layer of its own, so it isn't painted again as the vans move.
// To a screen reader it's one picture. Whatever can be clicked in it also has a control in a panel.
import extra/zoomable { Zoomable }
import ../attention
import ../clock
import ../panels/parts { Stranding }
import ../rules/survey
import ../rules/vans { Van }
import ./closures { Closures }
import ./pins { Pins }
import ./scenery { Scenery }
import ./shop_names { ShopNames }
import ./traffic
import ../desk

pub view Plan() {
  <section class="plan" aria-label="Street plan" style.--beat="{clock.speed.beat.ms()}ms">
    <Zoomable label="Ottermouth" fills most={4.0}>
      <div class="layers">
        <Scenery/>
        <svg
          class="live"
          viewBox="0 0 {survey.width} {survey.height}"
          role="img"
          aria-label="The vans and their routes"
        >
          <Closures/>
          for van in Van.all { <traffic.Route van={van}/> }
          <Pins are_waiting={false}/>
          for van in Van.all { <traffic.VanMarker van={van}/> }
          <ShopNames/>
          <Pins are_waiting={true}/>
        </svg>
      </div>
    </Zoomable>
    if attention.is_deciding and not desk.day.is_over() {
      <p class="notice">
        <Stranding orders={attention.harm.newly_stranded}/>
        "Preview. The clock waits while you decide."
      </p>
    }
  </section>
}
