fn goods_of(weight: Kilos, quantities: [Int]) -> Goods {
  contents =
    List.filled_by(quantities.size, id => Item { id, quantity: quantities[id], name: "Dates" })

  Goods { weight, destination: :cgk, contents }
}

// Each single thing in a parcel, as its item's id, in the list's order.
fn piece_by_piece(goods: Goods) -> List<Int> {
  goods.contents.flat_map(item => List.filled(item.quantity, item.id))
}

// The items all have the same name, and are still told apart.
test "every small division is refused, or deals out each thing once, in order" {
  whole = goods_of(0.3, [2, 1, 3])
  for tenths in -1..=4 {
    for code in 0..125 {
      (a, b, c) = (code % 5, code / 5 % 5, code / 25)
      is_fair = a <= 2 and b <= 1 and c <= 3 and 0 < a + b + c < 6 and 0 < tenths < 3
      parts = divide(whole, Portion { weight: Kilos.units(tenths), counts: [a, b, c] }) catch _ {
        expect not is_fair
        continue
      }

      expect is_fair
      expect (parts.moved.weight.units, parts.kept.weight.units) == (tenths, 3 - tenths)
      expect piece_by_piece(parts.moved)
        == List.filled(a, 0) + List.filled(b, 1) + List.filled(c, 2)
      expect piece_by_piece(parts.kept)
        == List.filled(2 - a, 0) + List.filled(1 - b, 1) + List.filled(3 - c, 2)
    }
  }
}

test "a count is needed for each item, and no more" {
  counts = each(List<Count>(), [1], [1, 0, 0])
  expect divide(goods_of(2, [2, 2]), Portion { weight: 1, counts }) fails e
    and e.message == "Say how many of each item to move."
}

test "no number is too large to refuse" {
  (whole, most) = (goods_of(50, [999]), Int.max_value())
  expect divide(whole, Portion { weight: 1, counts: [most] }) fails e
    and e.message == "This parcel only has 999 × Dates."
  expect divide(whole, Portion { weight: Kilos.units(each(most, -most)), counts: [1] }) fails e
    and e.field == "portion.weight"
}
