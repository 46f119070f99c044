// Dividing a parcel's goods in two. The form shows what this gives, and the server saves it.
import calls
import ./goods { Goods, Item }
import ./kilos { Kilos }

pub type Count = Int where it >= 0, "Enter 0 or more."

// What goes into the new parcel. `counts` has one for each item, in the list's order.
pub data Portion { weight: Kilos, counts: List<Count> }

pub data Parts { kept: Goods, moved: Goods }

// A refusal names its field as the form does.
pub fn divide(whole: Goods, portion: Portion) -> Parts {
  (items, counts, weight) = (whole.contents, portion.counts, portion.weight)
  if counts.size != items.size { fail calls.invalid("Say how many of each item to move.") }

  var kept = List<Item>(), moved = List<Item>()
  for i, item in items {
    count = counts[i]
    if count > item.quantity {
      fail calls.invalid(`This parcel only has {quantity} × {name}.`, field: "portion.counts[{i}]")
        .with_value("quantity", "{item.quantity}")
        .with_value("name", item.name)
    }

    if count < item.quantity { kept.push(Item { ..item, quantity: item.quantity - count }) }
    if count > 0 { moved.push(Item { ..item, quantity: count }) }
  }

  if moved.is_empty() {
    fail calls.invalid("Move at least one item into the new parcel.")
  }

  if kept.is_empty() {
    fail calls.invalid("Leave at least one item in this parcel.")
  }

  if weight <= 0 {
    fail calls.invalid("Move at least 0.1 kg into the new parcel.", field: "portion.weight")
  }

  if weight >= whole.weight {
    fail calls.invalid("Leave at least 0.1 kg in this parcel.", field: "portion.weight")
  }

  Parts {
    kept: Goods { ..whole, weight: whole.weight - weight, contents: kept },
    moved: Goods { ..whole, weight, contents: moved },
  }
}
