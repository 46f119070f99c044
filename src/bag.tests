import ./samples { flight, to_makassar, trip_by }

fn cargo_of(parcels: [(ParcelKilos, Airport)]) -> Map<Text, Cargo> {
  var cargo = Map<Text, Cargo>()
  for i, (weight, destination) in parcels { cargo["{i}"] = Cargo { weight, destination } }
  cargo
}

test "the room to an airport is that of the tightest flight on the way" {
  bag = Bag { trip: trip_by(17.5, [flight(:kul, 30), flight(:cgk, 20), flight(:upg, 25)]) }
  expect bag.room_to(:kul) == 12.5 and bag.room_to(:cgk) == 2.5 and bag.room_to(:upg) == 2.5
}

test "a parcel counts on each flight up to its airport, and on none after" {
  bag = Bag { trip: to_makassar(15), cargo: cargo_of([(11, :cgk), (1.5, :upg)]) }
  expect bag.spare_on(0) == 2.5 and bag.spare_on(1) == 3.5
  expect bag.has_room_for(Cargo { weight: 2.5, destination: :upg })
  expect not bag.has_room_for(Cargo { weight: 2.6, destination: :upg })
}

test "nothing goes to an airport where the bag is checked through, or never lands" {
  bag = Bag { trip: trip_by(10, [flight(:cgk, 30, false), flight(:upg, 30, false)]) }
  expect bag.room_to(each(:jed, :cgk, :sub)) is none
  expect bag.room_to(:upg) == 20
}

test "a bag that's over on a later flight can still take a parcel that gets off before it" {
  bag = Bag { trip: to_makassar(24), cargo: cargo_of([(4, :cgk)]) }
  expect bag.room_to(:cgk) == 2 and bag.room_to(:upg) == 0
}

test "a parcel gets off the first time that the bag is collected at its airport" {
  flights = [flight(:cgk, 30, false), flight(:soc, 25), flight(:cgk, 22), flight(:upg, 20)]
  expect Bag { trip: trip_by(18, flights) }.room_to(:cgk) == 4
}

test "a misfit names the airport or the flight" {
  expect misfit(to_makassar(15), cargo_of([(1, :sub)])) is some(:not_collected(:sub))
  expect misfit(to_makassar(15), cargo_of([(3, :upg), (2.1, :upg)])) is some(:over_limit(1))
}
