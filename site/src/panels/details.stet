// The panel about whatever she's looking at.
import ../attention
import ./order_details { OrderDetails }
import ./van_details { VanDetails }

pub view Details() {
  <aside
    class="details side-panel"
    id="details"
    aria-label="Details"
    tabindex="-1"
    key={attention.subject}
  >
    match attention.subject {
      :order(_) => if attention.parcel is some(parcel) { <OrderDetails parcel={parcel}/> }
      :van(van) => <VanDetails van={van}/>
      :nothing => {}
    }
  </aside>
}
