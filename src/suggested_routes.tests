import test_tabs { css }
import server/scenarios
import ./main { play }
import ./samples { flight, june, to_makassar, trip_by }
import ./scene_helpers { invited }
import ./trips

with scenarios

test "a longer trip from an earlier release is a route of its own" {
  var late = to_makassar(13, 20)
  late.flights[1].lands_on.year = 2028
  expect look_of(late) != look_of(to_makassar(13, 20))
}

test "a newcomer starts from the commonest route, and adds only their own weight" with test_tabs {
  play(() => {
    invited("Agus").set_trip(trip_by(18, [flight(:sub, 30)]))
    invited("Budi").set_trip(to_makassar(12))
    invited("Dewi").set_trip(to_makassar(13))
    siti = invited("Siti")
    tab = siti.open_tab("/trip")
    expect tab.texts(css(".route strong")) == ["Jeddah → Jakarta → Makassar", "Jeddah → Surabaya"]
    tab.type("My bag weighs", "19")
    tab.click(css(".route:first-child"))
    tab.click("Save my trip")
    saved = siti.send(Server.trips.mine()) else never
    expect saved.bag_weight == 19 and without_bag(saved) == without_bag(to_makassar(0))
  })
}

test "a suggested route shows each flight's limit, so a newcomer can pick their own"
    with test_tabs {
  play(() => {
    var roomier = to_makassar(13, 20)
    roomier.flights[1].limit = 30
    invited("Budi").set_trip(to_makassar(13, 20))
    invited("Agus").set_trip(roomier)
    tab = invited("Nur").open_tab("/trip")
    expect tab.texts(css(".route small")) == [
      "Leaves Jun 10, 2027 at 2:00 PM, Saudi time",
      "GA 981 · Limit 20 kg · lands Jun 11, 2027 · you collect your bag",
      "GA 610 · Limit 20 kg · lands Jun 12, 2027 · you collect your bag",
      "Leaves Jun 10, 2027 at 2:00 PM, Saudi time",
      "GA 981 · Limit 20 kg · lands Jun 11, 2027 · you collect your bag",
      "GA 610 · Limit 30 kg · lands Jun 12, 2027 · you collect your bag",
    ]

    tab.click(css(".route:last-child"))
    expect tab.value(css("[aria-label='Flight 2'] [inputmode=decimal]")).to_float() == 30.0
  })
}

// Each part of a trip that two pilgrims could enter differently.
table Difference   | is_another_route: Bool {
  origin           | true
  day              | true
  minute           | true
  second           | false
  first_number     | true
  spacing          | false
  pasted_number    | false
  airport          | true
  landing          | true
  year             | true
  first_limit      | true
  last_limit       | true
  first_collection | true
  last_collection  | false
  own_bag          | false
}

fn differing_in(difference: Difference) -> Trip {
  var entered = to_makassar(13, 20)
  match difference {
    :origin => entered.origin = :med
    :day => entered.leaves_on = june(9)
    :minute => entered.leaves_at.minute = 5
    :second => entered.leaves_at.second = 5
    :first_number => entered.flights[0].number = "SV 816"
    :spacing => entered.flights[1].number = " GA  610 "
    :pasted_number => entered.flights[1].number = "GA\u{a0}610\u{200b}"
    :airport => entered.flights[0].to = :hlp
    :landing => entered.flights[0].lands_on = june(10)
    :year => {
      entered.leaves_on.year = 2028
      for edit leg in entered.flights { leg.lands_on.year = 2028 }
    }
    :first_limit => entered.flights[0].limit = 20.5
    :last_limit => entered.flights[1].limit = 30
    :first_collection => entered.flights[0].collects_bag = false
    :last_collection => entered.flights[1].collects_bag = true
    :own_bag => (entered.bag_weight, entered.is_offering, entered.flights[0].id) = (9, false, 7)
  }

  entered
}

test "each route is suggested once, and looks like no other" with test_tabs {
  set_time_limit(120s)
  play(() => {
    (budi, agus, nur) = (invited("Budi"), invited("Agus"), invited("Nur"))
    budi.set_trip(to_makassar(13, 20))
    var mistaken = List<Difference>()
    for difference in Difference.all {
      agus.set_trip(differing_in(difference))
      tab = nur.open_tab("/trip")
      shown = tab.texts(css(".route"))
      routes = if difference.is_another_route { 2 } else { 1 }
      if shown.size != routes or Set.of(shown).size != routes { mistaken.push(difference) }
      tab.close()
    }

    expect mistaken == []
  })
}
