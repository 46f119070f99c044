// A whole group, for the tests that read a screen's figures, and for screenshots.
import calls { Edit }
import server/scenarios
import ../share/contact { Contact }
import ./samples { flight, to_makassar, trip_by }
import ./account
import ./scene_helpers { Member, invited, traveler }

pub data Group { hasan: Member, siti: Member, budi: Member, dewi: Member }

// Hasan is the leader. After Budi's two parcels, this is the room that's left:
//
//     Hasan  Jakarta 9
//     Budi   Jakarta 6.5, Makassar 2.5
//     Siti   Jakarta 6, and she's 4 over to Makassar
//     Dewi   Surabaya 4, checked through Jakarta
//     Agus   2 over
//     Nur    no trip
pub fn sample_group() -> Group {
  hasan = invited("Hasan", :leader)
  hasan.set_trip(trip_by(21, [flight(:cgk, 30)]))
  siti = traveler("Siti", to_makassar(24))
  budi = traveler("Budi", to_makassar(14))
  dewi = traveler("Dewi", trip_by(16, [flight(:cgk, 30, false), flight(:sub, 20)]))
  agus = traveler("Agus", trip_by(27, [flight(:doh, 25, false), flight(:cgk, 30)]))
  nur = invited("Nur")
  for i, member in [siti, budi, hasan] {
    contact = Contact { room: "Hotel Al Safwah, room 41{i}", phone: "0812 555 010{i}" }
    _ = member.send(Server.account.set_contact(Edit.of(Contact {}, contact)))
  }

  siti.place(siti.post_gifts("Dates for the neighbors", 3.5, :upg), budi)
  agus.place(agus.post_gifts("Prayer mats", 6, :cgk), budi)
  siti.ask(siti.post_gifts("Gifts for Mother", 2, :upg), budi)
  _ = siti.post_gifts("Carpet", 8, :upg)
  _ = agus.post_gifts("Chocolates", 2.5, :cgk)
  _ = nur.post_gifts("Abayas", 1.5, :pdg)
  Group { hasan, siti, budi, dewi }
}
