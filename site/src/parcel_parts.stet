// The pieces of a parcel that several screens draw.
import icons { Icon }
import locale
import messages { translate }
import text_search
import ../../share/goods { Item }
import ../../share/typed { isolated }
import ../../src/parcel { Pickup }
import ../../src/parcels { Posting }
import ./words { kg }

table Say                         | text: Literal? {
  accepted(name: Text)            | `Accepted by {name}`
  on_its_way(name: Text)          | `On its way with {name}`
  handed_over(name: Text)         | `Handed over by {name}`
  disabled(name: Text)            | `{name} is no longer in the group`
  sent_to(name: Text, city: Text) | `Sent by {name} · going to {city}`
  banned(items: Text)             | `Airlines usually ban this from checked bags: {items}.`
}

Say is translated

// A parcel as a luggage tag, which links to its screen.
pub view ParcelTag(posting: Posting, children: view()) {
  <li class="tag">
    <div class="tag-stub">
      <strong>{posting.goods.destination.code}</strong>
      <span>{kg(posting.goods.weight)}</span>
    </div>
    <div class="tag-body">
      <a href="/parcels/{posting.id}">{isolated(posting.title)}</a>
      <small class="muted">{journey(posting)}</small>
      children()
    </div>
  </li>
}

pub fn journey(posting: Posting) -> Text {
  say(:sent_to(isolated(posting.sender), posting.goods.destination.city))
}

pub view StageBadge(posting: Posting) {
  carrier = isolated(posting.carrier else "")

  match posting.stage {
    _ if posting.is_carrier_disabled => <span class="badge danger">{say(:disabled(carrier))}</span>
    :unplaced => <span class="badge warning">{translate("Needs a carrier")}</span>
    :accepted => <span class="badge success">{say(:accepted(carrier))}</span>
    :on_its_way => <span class="badge primary">{say(:on_its_way(carrier))}</span>
    :handed_over => <span class="badge">{say(:handed_over(carrier))}</span>
  }
}

pub fn item_line(item: Item) -> Text { "{item.quantity} × {isolated(item.name)}" }

// A line doesn't break between a quantity and its item.
pub fn contents_line(items: [Item]) -> Text {
  items.map(item => item_line(item).replace(" × ", "\u{a0}×\u{a0}")).join(", ")
}

pub view PickupLine(pickup: Pickup, sender: Str) {
  <p class="pickup">
    <Icon name={icons.handshake}/>
    {isolated(if pickup.name.is_blank() { sender } else { pickup.name })}
    if pickup.phone.is_blank() { return }
    " · "
    if Href.tel(pickup.phone) is some(call) {
      <a href={call}>{pickup.phone}</a>
    } else {
      {pickup.phone}
    }
  </p>
}

// These are the things that pilgrims most often pack by mistake, in English and in Indonesian.
const banned_words: [Str] = [
  "zamzam", "zam zam", "zam-zam", "powerbank", "power bank", "lighter", "korek api", "vape",
]

// This is only a warning, since "Empty Zamzam cups" are allowed.
pub view BannedWarning(names: [Text]) {
  live suspect = names.filter(name => banned_words.any(word => text_search.contains(name, word)))

  if not @suspect.is_empty() {
    <p class="alert warning">{say(:banned(locale.list(@suspect.map(name => isolated(name)))))}</p>
  }
}
