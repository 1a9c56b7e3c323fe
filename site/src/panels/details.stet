// The panel about whatever she's looking at.
import ../attention
import ../order_drag
import ../rules/town
import ./block_details { BlockDetails }
import ./order_details { OrderDetails }
import ./overview { Overview }
import ./replan_details { ReplanDetails }
import ./van_details { VanDetails }

pub view Details() {
  <aside
    class="details side-panel"
    class.raised={attention.subject != :nothing and not order_drag.is_lifted}
    id="details"
    aria-label="Details"
    tabindex="-1"
    key={attention.subject}
  >
    match attention.subject {
      :order(_) => if attention.parcel is some(parcel) { <OrderDetails parcel={parcel}/> }
      :van(van) => <VanDetails van={van}/>
      :block(id) => <BlockDetails block={town.blocks[id]}/>
      :replan => <ReplanDetails/>
      :nothing => <Overview/>
    }
  </aside>
}
