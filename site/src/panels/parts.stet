// Small pieces that several panels share.
import ../rules/insertion { Offer }
import ../rules/orders { Parcel }
import ../rules/vans { Van }
import ../words

pub view VanBadge(van: Van) {
  <span class="van-badge van-{van.name}" data-initial={van.initial()} aria-hidden="true"></span>
}

pub view Verdict(offer: Offer) {
  <span class="verdict" class.safe={offer.is_safe()} class.late={not offer.is_safe()}>
    {words.verdict(offer)}
  </span>
}

pub view Journey(parcel: Parcel) {
  <span class="journey">
    <span class="from" class.late={parcel.place is :roadside(_)}>{words.origin(parcel)}</span>
    <span class="to">{words.address(parcel.order)}</span>
  </span>
}
