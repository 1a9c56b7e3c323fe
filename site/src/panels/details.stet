// The panel about whatever she's looking at.
import ../attention
import ./order_details { OrderDetails }

pub view Details() {
  <aside
    class="details side-panel"
    id="details"
    aria-label="Details"
    tabindex="-1"
    key={attention.subject}
  >
    if attention.parcel is some(parcel) { <OrderDetails parcel={parcel}/> }
  </aside>
}
