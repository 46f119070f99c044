// What a carrier inspects and agrees to take. A change to any of it cancels their acceptance.
import ./airports { Airport }
import ./kilos { ParcelKilos }

pub const max_items = 40

pub type ItemName = Text
  where not it.is_blank() and it.char_count() <= 80, "Say what this is, in up to 80 characters."

pub type Quantity = Int where 1 <= it <= 999, "Enter a number from 1 to 999."

pub data Item { key id: Int, quantity: Quantity = 1, name: ItemName }

pub type Contents = List<Item> where 1 <= it.size <= max_items, "List from 1 to 40 items."

pub data Goods { weight: ParcelKilos, destination: Airport, contents: Contents }
