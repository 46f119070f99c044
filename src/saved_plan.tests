// What becomes of the plan when things change.
import tasks
import server/scenarios { kill, start }
import ../share/airports { Airport }
import ../share/trip { Trip }
import ./cancellations
import ./main { play, wait_until }
import ./people
import ./planning
import ./reschedules
import ./samples { hour, to_jakarta, to_makassar }
import ./scene_helpers { Group, first_plan, group_to_plan, group_with_plan }
import ./trips

with scenarios

fn alert_count(group: Group) -> Int {
  Group { hasan, siti, nur, budi, agus, dewi } = group
  [hasan, siti, nur, budi, agus, dewi].sum(person => {
    person.send(Server.cancellations.mine()).size + person.send(Server.reschedules.mine()).size
  })
}

test "an acceptance that isn't in the plan pushes out what no longer fits" {
  play(() => {
    group = group_with_plan()
    Group { hasan, nur, budi, .. } = group
    nur.place(nur.parcel("Abayas"), budi)
    expect hasan.plan() == "Dates Agus, Mats Dewi, Toys Budi" and alert_count(group) == 0
  })
}

test "a lower limit keeps the heaviest, and raising it again brings nothing back" {
  play(() => {
    group = group_with_plan()
    Group { hasan, budi, .. } = group
    budi.set_trip(to_makassar(14, 22))
    expect budi.send(Server.trips.mine()) == to_makassar(14, 22)
    expect hasan.plan() == "Carpet Budi, Dates Agus, Mats Dewi"
    budi.set_trip(to_makassar(14, 23))
    expect hasan.plan() == "Carpet Budi, Dates Agus, Mats Dewi" and alert_count(group) == 0
    hasan.fill_plan()
    expect hasan.plan() == first_plan
  })
}

test "a new weight, a disabled carrier and a departure each take a parcel out for good" {
  play(() => {
    Group { hasan, nur, budi, agus, .. } = group_with_plan()
    mats = nur.parcel("Mats")
    nur.edit_parcel(mats, it => it.title = "Rugs")
    expect hasan.plan() == "Carpet Budi, Dates Agus, Rugs Dewi, Toys Budi"
    nur.edit_parcel(mats, it => it.goods.weight = 3.9)
    expect hasan.plan() == "Carpet Budi, Dates Agus, Toys Budi"

    for is_disabled in [true, false] {
      hasan.send(Server.people.set_disabled(agus.id, is_disabled))
    }

    wait_until(10, "13:59")
    expect hasan.plan() == "Carpet Budi, Toys Budi"
    wait_until(10, "14:00")
    expect hasan.plan() == ""
    budi.set_trip(Trip { ..to_makassar(14, 23), leaves_at: hour(22) })
    expect hasan.plan() == ""
  })
}

test "each change to a parcel takes just that parcel out, even once it's undone" {
  play(() => {
    Group { hasan, nur, budi, dewi, .. } = group_with_plan()
    toys = nur.parcel("Toys")
    match each(0..5) {
      0 => nur.withdraw(toys)
      1 => nur.edit_parcel(toys, it => it.goods.contents[0].quantity = 4)
      2 => for airport in [Airport.upg, :cgk] {
        nur.edit_parcel(toys, it => it.goods.destination = airport)
      }
      3 => {
        nur.place(toys, dewi)
        dewi.cancel(toys)
      }
      else => {
        budi.decline(toys)
        nur.ask(toys, budi)
      }
    }

    expect hasan.plan() == "Carpet Budi, Dates Agus, Mats Dewi"
  })
}

test "a disabled sender's parcels don't come back with them" {
  play(() => {
    Group { hasan, siti, .. } = group_with_plan()
    for is_disabled in [true, false] {
      hasan.send(Server.people.set_disabled(siti.id, is_disabled))
    }

    expect hasan.plan() == "Mats Dewi, Toys Budi"
  })
}

test "a carrier who stops offering, or collecting their bag somewhere, loses those parcels" {
  play(() => {
    Group { hasan, budi, .. } = group_with_plan()
    var checked_through = to_makassar(14, 23)
    checked_through.flights[0].collects_bag = false
    (entered, left) = each(
      (Trip { ..to_makassar(14, 23), is_offering: false }, "Dates Agus, Mats Dewi"),
      (checked_through, "Carpet Budi, Dates Agus, Mats Dewi"),
      (to_jakarta(14, 23), "Dates Agus, Mats Dewi, Toys Budi"),
    )
    budi.set_trip(entered)
    budi.set_trip(to_makassar(14, 23))
    expect hasan.plan() == left
  })
}

test "a lighter parcel is kept after a heavier one goes, and of two alike the older is" {
  play(() => {
    Group { hasan, siti, nur, dewi, .. } = group_to_plan()
    dates = siti.parcel("Dates")
    (mats, toys) = (nur.parcel("Mats"), nur.parcel("Toys"))
    caps = siti.post_gifts("Caps", 3, :cgk)
    dewi.set_trip(to_jakarta(10))
    for id in [caps, toys, mats, dates] { hasan.choose(id, dewi) }
    dewi.set_trip(to_jakarta(22))
    expect hasan.plan() == "Dates Dewi, Toys Dewi"
  })
}

test "the plan outlasts someone else's no, a request, a delay and a restart" {
  play(() => {
    Group { hasan, nur, budi, agus, dewi, .. } = group_with_plan()
    toys = nur.parcel("Toys")
    dewi.decline(toys)
    agus.offer(toys)
    nur.ask(toys, budi)
    nur.stop_asking(toys, budi)
    nur.edit_parcel(toys, it => it.pickup.name = "Pak Umar")
    budi.set_trip(Trip { ..to_makassar(14, 23), leaves_at: hour(22) })
    kill()
    start([])
    expect hasan.plan() == first_plan and budi.room_to(:cgk) == 9
  })
}

test "two choices and an acceptance at once never overfill a bag" {
  play(() => {
    Group { hasan, siti, nur, dewi, .. } = group_to_plan()
    dates = siti.parcel("Dates")
    (mats, toys) = (nur.parcel("Mats"), nur.parcel("Toys"))
    nur.ask(toys, dewi)
    calls = [
      (hasan, Server.planning.choose(hasan.seen(dates), dewi.id)),
      (hasan, Server.planning.choose(hasan.seen(mats), dewi.id)),
      (dewi, dewi.accepting(toys)),
    ]

    simulate(only: [], () => {
      _ = tasks.map_index(3, i => calls[i].0.post_call(calls[i].1))
      expect dewi.room_to(:cgk) == 5.5
      expect hasan.plan() is "Dates Dewi" | "Mats Dewi"
    })
  })
}
