// Dividing a parcel's goods in two. The form shows what this gives, and the server saves it.
import calls
import ./goods { Goods, Item }
import ./kilos { Kilos }
import ./typed { isolated }

pub type Count = Int where it >= 0, "Enter 0 or more."

// What goes into the new parcel. `counts` has one for each item, in the list's order.
pub data Portion { weight: Kilos, counts: List<Count> }

pub data Parts { kept: Goods, moved: Goods }

// A refusal names its field as the form does.
pub fn divide(whole: Goods, portion: Portion) -> Parts {
  claim succeeds == can_spare(whole, portion)
  claim if succeeds { adds_up(whole, result.kept, result.moved) }
  claim if succeeds { is_portion(whole, portion, result.moved) }
  claim if succeeds and are_distinct(whole.contents) {
    are_distinct(result.kept.contents) and are_distinct(result.moved.contents)
  }

  (items, counts, weight) = (whole.contents, portion.counts, portion.weight)
  if counts.size != items.size { fail calls.invalid("Say how many of each item to move.") }

  var kept = List<Item>(), moved = List<Item>()
  for i, item in items {
    invariant every j in 0..i { counts[j] <= items[j].quantity }
    invariant kept.size <= i and moved.size <= i
    invariant kept.is_empty() == every j in 0..i { counts[j] == items[j].quantity }
    invariant moved.is_empty() == every j in 0..i { counts[j] == 0 }
    invariant every kind: (Int, Text) {
      how_many(kept, kind) + how_many(moved, kind) == how_many(items[..i], kind)
        and how_many(moved, kind) == how_many_chosen(items, counts, i, kind)
    }

    invariant every it in kept {
      any j in 0..i { items[j].id == it.id }
    }

    invariant every it in moved {
      any j in 0..i { items[j].id == it.id }
    }

    invariant if are_distinct(items) { are_distinct(kept) and are_distinct(moved) }

    count = counts[i]
    if count > item.quantity {
      fail calls.invalid(`This parcel only has {quantity} × {name}.`, field: "portion.counts[{i}]")
        .with_value("quantity", "{item.quantity}")
        .with_value("name", isolated(item.name))
    }

    if count < item.quantity { kept.push(Item { ..item, quantity: item.quantity - count }) }
    if count > 0 { moved.push(Item { ..item, quantity: count }) }
  }

  if moved.is_empty() {
    fail calls.invalid("Move at least one item into the new parcel.")
  }

  if kept.is_empty() {
    fail calls.invalid("Leave at least one item in this parcel.")
  }

  if weight <= 0 {
    fail calls.invalid("Move at least 0.1 kg into the new parcel.", field: "portion.weight")
  }

  if weight >= whole.weight {
    fail calls.invalid("Leave at least 0.1 kg in this parcel.", field: "portion.weight")
  }

  Parts {
    kept: Goods { ..whole, weight: whole.weight - weight, contents: kept },
    moved: Goods { ..whole, weight, contents: moved },
  }
}

// ## What the claims mean by a division

// It's no more than there is, and leaves each part at least one item and 0.1 kg.
pub spec fn can_spare(whole: Goods, portion: Portion) -> Bool {
  (items, counts) = (whole.contents, portion.counts)
  counts.size == items.size
    and (every i in 0..items.size { counts[i] <= items[i].quantity })
    and (any i in 0..items.size { counts[i] >= 1 })
    and (any i in 0..items.size { items[i].quantity - counts[i] >= 1 })
    and portion.weight.units >= 1
    and whole.weight.units - portion.weight.units >= 1
}

// Nothing is lost, added, renamed or sent elsewhere.
pub spec fn adds_up(whole: Goods, one: Goods, other: Goods) -> Bool {
  one.weight.units + other.weight.units == whole.weight.units
    and one.destination == whole.destination
    and other.destination == whole.destination
    and every kind: (Int, Text) {
      how_many(one.contents, kind) + how_many(other.contents, kind)
        == how_many(whole.contents, kind)
    }
}

// The part has the weight that was entered, and as many of each item as were chosen.
pub spec fn is_portion(whole: Goods, portion: Portion, part: Goods) -> Bool {
  part.weight == portion.weight and every kind: (Int, Text) {
    how_many(part.contents, kind)
      == how_many_chosen(whole.contents, portion.counts, whole.contents.size, kind)
  }
}

// A kind is an item's id and its name.
spec fn how_many(items: [Item], kind: (Int, Text)) -> Int {
  items.sum(it => if it.id == kind.0 and it.name == kind.1 { it.quantity } else { 0 })
}

// This counts the list's first `lines`.
spec fn how_many_chosen(items: [Item], counts: [Count], lines: Int, kind: (Int, Text)) -> Int {
  range_list(0, lines)
    .sum(i => if items[i].id == kind.0 and items[i].name == kind.1 { counts[i] } else { 0 })
}

spec fn are_distinct(items: [Item]) -> Bool {
  every i in 0..items.size {
    every j in 0..i { items[i].id != items[j].id }
  }
}
