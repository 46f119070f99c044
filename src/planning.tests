// The numbered cases are those of the ticket that asked for the plan.
import server/scenarios { wait }
import ../share/trip { Flight, Trip }
import ./main { play, wait_until }
import ./overview
import ./people
import ./samples { hour, to_jakarta, to_makassar }
import ./scene_helpers { Member, invited, traveler }

with scenarios

// The texts are parcels' ids.
pub data Party {
  hasan: Member,
  siti: Member,
  nur: Member,
  budi: Member,
  agus: Member,
  dewi: Member,
  carpet: Text,
  dates: Text,
  mats: Text,
  toys: Text,
  abayas: Text,
}

// Hasan is the leader. Budi has room for 9 kg to Jakarta and 6 kg
// to Makassar. Agus has 5 kg to Jakarta, and Dewi has 8.5 kg.
pub fn new_party() -> Party {
  (siti, nur) = (invited("Siti"), invited("Nur"))
  Party {
    hasan: invited("Hasan", :leader),
    budi: traveler("Budi", to_makassar(14, 23)),
    agus: traveler("Agus", to_jakarta(25)),
    dewi: traveler("Dewi", to_jakarta(21.5)),
    carpet: siti.post_gifts("Carpet", 6, :upg),
    dates: siti.post_gifts("Dates", 5, :cgk),
    mats: nur.post_gifts("Mats", 4, :cgk),
    toys: nur.post_gifts("Toys", 3, :cgk),
    abayas: nur.post_gifts("Abayas", 2, :upg),
    siti,
    nur,
  }
}

// It has the plan of case 1.
pub fn planned_party() -> Party {
  party = new_party()
  party.fill()
  party
}

pub const first_plan = "Carpet Budi, Dates Agus, Mats Dewi, Toys Budi"

pub fn Party.fill(self) { @hasan.send(Server.planning.fill()) }

pub fn Party.choose(self, id: Str, carrier: Member) {
  @hasan.send(Server.planning.choose(@hasan.seen(id), carrier.id))
}

// Each parcel that has a planned carrier on the overview, oldest first.
pub fn Party.plan(self) -> Text {
  unplaced = @hasan.send(Server.overview.placement()).unplaced
  unplaced.filter_map(it => it.planned.map(name => "{it.posting.title} {name}")).join(", ")
}

fn has_only(name: Str, left: Str) -> Text {
  "{name} has {left} kg left as far as there, after accepted and planned parcels."
}

test "case 1: each parcel goes to the tightest bag, and planning again changes nothing" {
  play(() => {
    party = planned_party()
    expect party.plan() == first_plan and party.budi.room_to(:cgk) == 9
    party.fill()
    expect party.plan() == first_plan
  })
}

test "case 2: those who have been asked or have offered come first" {
  play(() => {
    party = new_party()
    party.nur.ask(party.mats, party.agus)
    party.dewi.offer(party.toys)
    party.fill()
    expect party.plan() == "Carpet Budi, Dates Dewi, Mats Agus, Toys Dewi"
  })
}

test "case 6: after a no, the other parcels keep their carriers until the plan is cleared" {
  play(() => {
    party = planned_party()
    party.agus.decline(party.dates)
    expect party.plan() == "Carpet Budi, Mats Dewi, Toys Budi"
    party.fill()
    expect party.plan() == "Carpet Budi, Mats Dewi, Toys Budi"
    party.hasan.send(Server.planning.clear())
    party.fill()
    expect party.plan() == "Carpet Budi, Dates Dewi, Mats Agus, Toys Budi"
  })
}

test "ties go to the older parcel, and to the companion whose id sorts first" {
  play(() => {
    party = new_party()
    _ = party.nur.post_gifts("Caps", 5, :cgk)
    party.dewi.set_trip(to_jakarta(25))
    (first, second) = if party.agus.id < party.dewi.id {
      ("Agus", "Dewi")
    } else {
      ("Dewi", "Agus")
    }

    party.fill()
    expect party.plan() == "Carpet Budi, Dates {first}, Toys Budi, Caps {second}"
  })
}

test "planning passes over a sender's own bag, and anyone who is disabled or isn't offering" {
  play(() => {
    party = new_party()
    party.siti.set_trip(to_jakarta(25))
    party.budi.set_trip(Trip { ..to_makassar(14, 23), is_offering: false })
    party.hasan.send(Server.people.set_disabled(party.agus.id, true))
    party.fill()
    expect party.plan() == "Dates Dewi, Mats Siti, Toys Dewi"
  })
}

test "a parcel whose planned carrier has left is planned again, and a disabled sender's isn't" {
  play(() => {
    party = planned_party()
    party.hasan.set_trip(Trip { ..to_jakarta(10), leaves_at: hour(22) })
    party.hasan.send(Server.people.set_disabled(party.siti.id, true))
    wait_until(10, "14:00")
    party.fill()
    party.hasan.send(Server.people.set_disabled(party.siti.id, false))
    expect party.plan() == "Mats Hasan, Toys Hasan"
  })
}

test "case 7: a leader moves a parcel, but not to someone who can't take it" {
  play(() => {
    party = planned_party()
    party.choose(party.toys, party.dewi)
    expect party.choose(party.dates, party.dewi) fails e and e.message == has_only("Dewi", "1.5")
    expect party.choose(party.abayas, party.dewi) fails e
      and e.message == "Dewi doesn't collect their bag at this parcel's airport."
    expect party.plan() == "Carpet Budi, Dates Agus, Mats Dewi, Toys Dewi"
  })
}

test "case 7: only a leader changes the plan" {
  play(() => {
    party = planned_party()
    for call in [
      Server.planning.fill(),
      Server.planning.choose(party.siti.seen(party.toys), party.dewi.id),
      Server.planning.take_out(party.carpet),
      Server.planning.clear(),
    ] {
      expect party.siti.send(call) fails e and e.kind is :forbidden
    }

    expect party.plan() == first_plan
  })
}

test "a leader takes a parcel out, or clears the plan, and choosing twice changes nothing" {
  play(() => {
    party = planned_party()
    party.choose(party.carpet, party.budi)
    expect party.plan() == first_plan
    party.hasan.send(Server.planning.take_out(party.carpet))
    expect party.plan() == "Dates Agus, Mats Dewi, Toys Budi"
    party.hasan.send(Server.planning.clear())
    expect party.plan() == ""
  })
}

test "the kilos left are on the parcel's tightest flight, after accepted and planned parcels" {
  play(() => {
    party = new_party()
    party.nur.place(party.mats, party.budi)
    party.choose(party.abayas, party.budi)
    expect party.choose(party.dates, party.budi) fails e and e.message == has_only("Budi", "3.0")
    expect party.choose(party.carpet, party.budi) fails e and e.message == has_only("Budi", "3.0")
    party.budi.set_trip(to_makassar(14, 30))
    expect party.choose(party.carpet, party.budi) fails e and e.message == has_only("Budi", "4.0")
    party.choose(party.dates, party.budi)
  })
}

test "any other choice that breaks a condition is refused with its reason" {
  play(() => {
    party = new_party()
    party.siti.set_trip(to_jakarta(10))
    party.hasan.set_trip(Trip { ..to_jakarta(10), is_offering: false })
    party.budi.set_trip(Trip { ..to_makassar(14, 23), leaves_at: hour(10) })
    party.agus.decline(party.dates)
    party.hasan.send(Server.people.set_disabled(party.dewi.id, true))
    wait_until(10, "10:00")
    for (carrier, reason) in [
      (party.siti, "Siti can't carry their own parcel."),
      (party.nur, "Nur hasn't entered a trip."),
      (party.hasan, "Hasan isn't offering their spare kilos."),
      (party.budi, "Budi has already set off."),
      (party.agus, "Agus has said no to this parcel."),
      (party.dewi, "Dewi is no longer in the group."),
    ] {
      expect party.choose(party.dates, carrier) fails e and e.message == reason
    }

    expect party.plan() == ""
  })
}

test "a parcel isn't planned once it's accepted, or from a screen that's out of date" {
  play(() => {
    party = new_party()
    late = Server.planning.choose(party.hasan.seen(party.toys), party.dewi.id)
    party.nur.edit_parcel(party.toys, it => it.goods.weight = 8)
    expect party.hasan.send(late) fails e and e.message.contains("has changed since you saw it")
    party.nur.place(party.mats, party.budi)
    expect party.choose(party.mats, party.dewi) fails e
      and e.message == "This parcel already has a carrier."
    expect party.plan() == ""
  })
}
