// The smallest group in which a parcel can be asked for, planned and accepted.
import server/scenarios
import ../share/goods { Goods, Item }
import ./samples { to_jakarta }
import ./scene_helpers { Member, invited, traveler }

// `books` is a parcel's id.
pub data Trio { hasan: Member, siti: Member, budi: Member, books: Text }

// Hasan is a leader, and he and Siti have no trip. Budi's bag is 15 kg, with a limit of 20 kg to
// Jakarta. Siti has posted 8 books for there, which weigh 4 kg.
pub fn new_trio() -> Trio {
  siti = invited("Siti")
  budi = traveler("Budi", to_jakarta(15, 20))
  contents = [Item { id: 1, quantity: 8, name: "books" }]
  goods = Goods { weight: 4, destination: :cgk, contents }
  books = siti.post("Books", goods)
  Trio { hasan: invited("Hasan", :leader), siti, budi, books }
}
