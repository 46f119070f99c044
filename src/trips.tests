import time
import server/scenarios { TestClient, wait }
import ./main { play }
import ./people { pilgrim }
import ./samples { flight, march, to_makassar, trip_by }

with scenarios

pub fn set_trip(owner: TestClient, entered: Trip) {
  _ = owner.send(Server.trips.save(Edit.of(owner.send(Server.trips.mine()), some(entered))))
}

test "each pilgrim has a trip of their own" {
  play(() => {
    (siti, budi) = (pilgrim("Siti"), pilgrim("Budi"))
    set_trip(siti, to_makassar(18))
    expect siti.send(Server.trips.mine()) == to_makassar(18)
    expect budi.send(Server.trips.mine()) is none
  })
}

test "a route that nobody could fly is refused" {
  play(() => {
    siti = pilgrim("Siti")
    expect set_trip(siti, trip_by(18, [flight(:cgk, 30), flight(:cgk, 20)])) fails e
      and e.message == "A flight can't land where it takes off."
    expect set_trip(siti, Trip { ..to_makassar(18), leaves_on: march(6) }) fails e
      and e.message == "A flight can't land before it takes off."
    expect set_trip(siti, Trip { ..to_makassar(18), origin: :sub }) fails e
      and e.message == "The trip home starts in Saudi Arabia."
  })
}

test "a departure is in Saudi time, and can't be put in the past" {
  play(() => {
    siti = pilgrim("Siti")
    today_at = Trip { ..to_makassar(18), leaves_on: march(1) }
    noon = time.TimeOfDay { hour: 12, minute: 0, second: 0, ms: 0 }
    expect set_trip(siti, Trip { ..today_at, leaves_at: noon }) fails e
      and e.message == "That departure has already passed."

    soon = Trip { ..today_at, leaves_at: noon.plus(30m) }
    set_trip(siti, soon)
    wait(1h)
    set_trip(siti, Trip { ..soon, bag_weight: 19 })
  })
}
