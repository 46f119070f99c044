// What becomes of the plan when things change. planning.tests has the group that these start from.
import tasks
import server/scenarios { kill, start }
import ../share/airports { Airport }
import ../share/trip { Trip }
import ./main { play, wait_until }
import ./planning { Party, first_plan, new_party, planned_party }
import ./alerts
import ./people
import ./reschedules
import ./samples { hour, to_jakarta, to_makassar }
import ./trips

with scenarios

fn alert_count(party: Party) -> Int {
  [party.hasan, party.siti, party.nur, party.budi, party.agus, party.dewi].sum(person => {
    person.send(Server.alerts.mine()).size + person.send(Server.reschedules.mine()).size
  })
}

test "case 4: an acceptance that isn't in the plan pushes out what no longer fits" {
  play(() => {
    party = planned_party()
    party.nur.place(party.abayas, party.budi)
    expect party.plan() == "Dates Agus, Mats Dewi, Toys Budi" and alert_count(party) == 0
  })
}

test "case 5: a lower limit keeps the heaviest, and raising it again brings nothing back" {
  play(() => {
    party = planned_party()
    party.budi.set_trip(to_makassar(14, 22))
    expect party.budi.send(Server.trips.mine()) == to_makassar(14, 22)
    expect party.plan() == "Carpet Budi, Dates Agus, Mats Dewi"
    party.budi.set_trip(to_makassar(14, 23))
    expect party.plan() == "Carpet Budi, Dates Agus, Mats Dewi" and alert_count(party) == 0
    party.fill()
    expect party.plan() == first_plan
  })
}

test "case 8: a new weight, a disabled carrier and a departure each take a parcel out for good" {
  play(() => {
    party = planned_party()
    party.nur.edit_parcel(party.mats, it => it.title = "Rugs")
    expect party.plan() == "Carpet Budi, Dates Agus, Rugs Dewi, Toys Budi"
    party.nur.edit_parcel(party.mats, it => it.goods.weight = 3.9)
    expect party.plan() == "Carpet Budi, Dates Agus, Toys Budi"

    for is_disabled in [true, false] {
      party.hasan.send(Server.people.set_disabled(party.agus.id, is_disabled))
    }

    wait_until(10, "13:59")
    expect party.plan() == "Carpet Budi, Toys Budi"
    wait_until(10, "14:00")
    expect party.plan() == ""
    party.budi.set_trip(Trip { ..to_makassar(14, 23), leaves_at: hour(22) })
    expect party.plan() == ""
  })
}

test "each change to a parcel takes just that parcel out, even once it's undone" {
  play(() => {
    party = planned_party()
    Party { nur, dewi, toys, .. } = party
    match each(0..5) {
      0 => nur.withdraw(toys)
      1 => nur.edit_parcel(toys, it => it.goods.contents[0].quantity = 4)
      2 => for airport in [Airport.upg, :cgk] {
        nur.edit_parcel(toys, it => it.goods.destination = airport)
      }
      3 => {
        nur.place(toys, dewi)
        dewi.cancel(toys)
      }
      else => {
        party.budi.decline(toys)
        nur.ask(toys, party.budi)
      }
    }

    expect party.plan() == "Carpet Budi, Dates Agus, Mats Dewi"
  })
}

test "a disabled sender's parcels don't come back with them" {
  play(() => {
    party = planned_party()
    for is_disabled in [true, false] {
      party.hasan.send(Server.people.set_disabled(party.siti.id, is_disabled))
    }

    expect party.plan() == "Mats Dewi, Toys Budi"
  })
}

test "a carrier who stops offering, or collecting their bag somewhere, loses those parcels" {
  play(() => {
    party = planned_party()
    var checked_through = to_makassar(14, 23)
    checked_through.flights[0].collects_bag = false
    (entered, left) = each(
      (Trip { ..to_makassar(14, 23), is_offering: false }, "Dates Agus, Mats Dewi"),
      (checked_through, "Carpet Budi, Dates Agus, Mats Dewi"),
      (to_jakarta(14, 23), "Dates Agus, Mats Dewi, Toys Budi"),
    )
    party.budi.set_trip(entered)
    party.budi.set_trip(to_makassar(14, 23))
    expect party.plan() == left
  })
}

test "a lighter parcel is kept after a heavier one goes, and of two alike the older is" {
  play(() => {
    party = new_party()
    caps = party.siti.post_gifts("Caps", 3, :cgk)
    party.dewi.set_trip(to_jakarta(10))
    for id in [caps, party.toys, party.mats, party.dates] { party.choose(id, party.dewi) }
    party.dewi.set_trip(to_jakarta(22))
    expect party.plan() == "Dates Dewi, Toys Dewi"
  })
}

test "the plan outlasts someone else's no, a request, a delay and a restart" {
  play(() => {
    party = planned_party()
    party.dewi.decline(party.toys)
    party.agus.offer(party.toys)
    party.nur.ask(party.toys, party.budi)
    party.nur.stop_asking(party.toys, party.budi)
    party.nur.edit_parcel(party.toys, it => it.pickup.name = "Pak Umar")
    party.budi.set_trip(Trip { ..to_makassar(14, 23), leaves_at: hour(22) })
    kill()
    start([])
    expect party.plan() == first_plan and party.budi.room_to(:cgk) == 9
  })
}

test "two choices and an acceptance at once never overfill a bag" {
  play(() => {
    party = new_party()
    dewi = party.dewi
    party.nur.ask(party.toys, dewi)
    calls = [
      (party.hasan, Server.planning.choose(party.hasan.seen(party.dates), dewi.id)),
      (party.hasan, Server.planning.choose(party.hasan.seen(party.mats), dewi.id)),
      (party.dewi, party.dewi.accepting(party.toys)),
    ]

    simulate(only: [], () => {
      _ = tasks.map_index(3, i => calls[i].0.post_call(calls[i].1))
      expect party.dewi.room_to(:cgk) == 5.5
      expect party.plan() is "Dates Dewi" | "Mats Dewi"
    })
  })
}
