import server/scenarios
import ../share/trip { Trip }
import ./main { play, wait_until }
import ./people
import ./samples { hour, to_jakarta, to_makassar }
import ./scene_helpers { Group, first_plan, group_to_plan, group_with_plan }

with scenarios

fn has_only(name: Str, left: Str) -> Text {
  "{name} has {left} kg left as far as there, after accepted and planned parcels."
}

test "each parcel goes to the tightest bag, and planning again changes nothing" {
  play(() => {
    Group { hasan, budi, .. } = group_with_plan()
    expect hasan.plan() == first_plan and budi.room_to(:cgk) == 9
    hasan.fill_plan()
    expect hasan.plan() == first_plan
  })
}

test "those who have been asked or have offered are planned first" {
  play(() => {
    Group { hasan, nur, agus, dewi, .. } = group_to_plan()
    (mats, toys) = (nur.parcel("Mats"), nur.parcel("Toys"))
    nur.ask(mats, agus)
    dewi.offer(toys)
    hasan.fill_plan()
    expect hasan.plan() == "Carpet Budi, Dates Dewi, Mats Agus, Toys Dewi"
  })
}

test "after a no, the other parcels keep their carriers until the plan is cleared" {
  play(() => {
    Group { hasan, siti, agus, .. } = group_with_plan()
    dates = siti.parcel("Dates")
    agus.decline(dates)
    expect hasan.plan() == "Carpet Budi, Mats Dewi, Toys Budi"
    hasan.fill_plan()
    expect hasan.plan() == "Carpet Budi, Mats Dewi, Toys Budi"
    hasan.send(Server.planning.clear())
    hasan.fill_plan()
    expect hasan.plan() == "Carpet Budi, Dates Dewi, Mats Agus, Toys Budi"
  })
}

test "ties go to the older parcel, and to the companion whose id sorts first" {
  play(() => {
    Group { hasan, nur, agus, dewi, .. } = group_to_plan()
    _ = nur.post_gifts("Caps", 5, :cgk)
    dewi.set_trip(to_jakarta(25))
    (first, second) = if agus.id < dewi.id { ("Agus", "Dewi") } else { ("Dewi", "Agus") }

    hasan.fill_plan()
    expect hasan.plan() == "Carpet Budi, Dates {first}, Toys Budi, Caps {second}"
  })
}

test "planning passes over a sender's own bag, and anyone who is disabled or isn't offering" {
  play(() => {
    Group { hasan, siti, budi, agus, .. } = group_to_plan()
    siti.set_trip(to_jakarta(25))
    budi.set_trip(Trip { ..to_makassar(14, 23), is_offering: false })
    hasan.send(Server.people.set_disabled(agus.id, true))
    hasan.fill_plan()
    expect hasan.plan() == "Dates Dewi, Mats Siti, Toys Dewi"
  })
}

test "a parcel whose planned carrier has left is planned again, and a disabled sender's isn't" {
  play(() => {
    Group { hasan, siti, .. } = group_with_plan()
    hasan.set_trip(Trip { ..to_jakarta(10), leaves_at: hour(22) })
    hasan.send(Server.people.set_disabled(siti.id, true))
    wait_until(10, "14:00")
    hasan.fill_plan()
    hasan.send(Server.people.set_disabled(siti.id, false))
    expect hasan.plan() == "Mats Hasan, Toys Hasan"
  })
}

test "a leader moves a parcel, but not to someone who can't take it" {
  play(() => {
    Group { hasan, siti, nur, dewi, .. } = group_with_plan()
    dates = siti.parcel("Dates")
    (toys, abayas) = (nur.parcel("Toys"), nur.parcel("Abayas"))
    hasan.choose(toys, dewi)
    expect hasan.choose(dates, dewi) fails e and e.message == has_only("Dewi", "1.5")
    expect hasan.choose(abayas, dewi) fails e
      and e.message == "Dewi doesn't collect their bag at this parcel's airport."
    expect hasan.plan() == "Carpet Budi, Dates Agus, Mats Dewi, Toys Dewi"
  })
}

test "only a leader changes the plan" {
  play(() => {
    Group { hasan, siti, nur, dewi, .. } = group_with_plan()
    (carpet, toys) = (siti.parcel("Carpet"), nur.parcel("Toys"))
    for call in [
      Server.planning.fill(),
      Server.planning.choose(siti.seen(toys), dewi.id),
      Server.planning.take_out(carpet),
      Server.planning.clear(),
    ] {
      expect siti.send(call) fails e and e.kind is :forbidden
    }

    expect hasan.plan() == first_plan
  })
}

test "a leader takes a parcel out, or clears the plan, and choosing twice changes nothing" {
  play(() => {
    Group { hasan, siti, budi, .. } = group_with_plan()
    carpet = siti.parcel("Carpet")
    hasan.choose(carpet, budi)
    expect hasan.plan() == first_plan
    hasan.send(Server.planning.take_out(carpet))
    expect hasan.plan() == "Dates Agus, Mats Dewi, Toys Budi"
    hasan.send(Server.planning.clear())
    expect hasan.plan() == ""
  })
}

test "the kilos left are on the parcel's tightest flight, after accepted and planned parcels" {
  play(() => {
    Group { hasan, siti, nur, budi, .. } = group_to_plan()
    (carpet, dates) = (siti.parcel("Carpet"), siti.parcel("Dates"))
    (mats, abayas) = (nur.parcel("Mats"), nur.parcel("Abayas"))
    nur.place(mats, budi)
    hasan.choose(abayas, budi)
    expect hasan.choose(dates, budi) fails e and e.message == has_only("Budi", "3.0")
    expect hasan.choose(carpet, budi) fails e and e.message == has_only("Budi", "3.0")
    budi.set_trip(to_makassar(14, 30))
    expect hasan.choose(carpet, budi) fails e and e.message == has_only("Budi", "4.0")
    hasan.choose(dates, budi)
  })
}

test "any other choice that breaks a condition is refused with its reason" {
  play(() => {
    Group { hasan, siti, nur, budi, agus, dewi } = group_to_plan()
    dates = siti.parcel("Dates")
    siti.set_trip(to_jakarta(10))
    hasan.set_trip(Trip { ..to_jakarta(10), is_offering: false })
    budi.set_trip(Trip { ..to_makassar(14, 23), leaves_at: hour(10) })
    agus.decline(dates)
    hasan.send(Server.people.set_disabled(dewi.id, true))
    wait_until(10, "10:00")
    for (carrier, reason) in [
      (siti, "Siti can't carry their own parcel."),
      (nur, "Nur hasn't entered a trip."),
      (hasan, "Hasan isn't offering their spare kilos."),
      (budi, "Budi has already set off."),
      (agus, "Agus has said no to this parcel."),
      (dewi, "Dewi is no longer in the group."),
    ] {
      expect hasan.choose(dates, carrier) fails e and e.message == reason
    }

    expect hasan.plan() == ""
  })
}

test "a parcel isn't planned once it's accepted, or from a screen that's out of date" {
  play(() => {
    Group { hasan, nur, budi, dewi, .. } = group_to_plan()
    (mats, toys) = (nur.parcel("Mats"), nur.parcel("Toys"))
    late = Server.planning.choose(hasan.seen(toys), dewi.id)
    nur.edit_parcel(toys, it => it.goods.weight = 8)
    expect hasan.send(late) fails e and e.message.contains("has changed since you saw it")
    nur.place(mats, budi)
    expect hasan.choose(mats, dewi) fails e and e.message == "This parcel already has a carrier."
    expect hasan.plan() == ""
  })
}
