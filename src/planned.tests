import test_tabs { css }
import server/scenarios { wait }
import ../share/trip { Trip }
import ./main { play, wait_until }
import ./planning { planned_party }
import ./asking
import ./samples { hour, to_makassar }
import ./scene_helpers { Member }
import ./trips

with scenarios

test "case 1: a companion sees what's planned for them, and their spare kilos stay" with test_tabs {
  play(() => {
    party = planned_party()
    tab = party.budi.open_tab("/")
    expect tab.texts(css(".planned .tag a")) == ["Carpet", "Toys"]
    expect tab.texts(css(".planned .tag small"))
      == ["Sent by Siti · going to Makassar", "Sent by Nur · going to Jakarta"]
    expect tab.is_visible("9 kg in all") and tab.texts(css(".rooms dd")) == ["9 kg", "6 kg"]
    expect party.siti.open_tab("/").count(css(".planned")) == 0
  })
}

test "planned parcels are apart from those that are carried, and each takes a no" with test_tabs {
  play(() => {
    party = planned_party()
    party.siti.place(party.carpet, party.budi)
    tab = party.budi.open_tab("/")
    expect tab.texts(css(".carrying .tag-body > a")) == ["Carpet"]
    expect tab.texts(css(".planned .tag a")) == ["Toys"] and tab.is_visible("3 kg in all")
    tab.click("I can't take it: Toys")
    expect tab.count(css(".planned")) == 0 and party.plan() == "Dates Agus, Mats Dewi"
  })
}

test "case 3: senders ask from their first screens" with test_tabs {
  play(() => {
    party = planned_party()
    expect party.budi.accept(party.carpet) fails e and e.message.contains("isn't asking you")
    expect party.budi.send(Server.parcels.one(party.carpet)).pickup is none

    (siti, nur) = (party.siti.open_tab("/"), party.nur.open_tab("/"))
    expect nur.texts(css(".sending .badge"))
      == ["Needs a carrier", "Planned carrier: Budi", "Planned carrier: Dewi"]
    siti.click("Ask Budi: Carpet")
    siti.click("Ask Agus: Dates")
    nur.click("Ask Dewi: Mats")
    nur.click("Ask Budi: Toys")
    expect siti.texts(css(".sending .badge")) == [
      "Planned carrier: Agus",
      "Asked to inspect it",
      "Planned carrier: Budi",
      "Asked to inspect it",
    ]
    expect siti.count(css(".sending button")) == 0
    expect party.budi.open_tab("/").texts(css(".requests .tag a")) == ["Carpet", "Toys"]
  })
}

test "case 3: once asked, the planned carriers can accept in any order" {
  play(() => {
    party = planned_party()
    for sender in [party.siti, party.nur] {
      for it in sender.send(Server.planned.carriers()) {
        sender.send(Server.asking.ask(it.parcel_id, it.id))
      }
    }

    var left: List<(Member, Text)> = [
      (party.budi, party.carpet),
      (party.budi, party.toys),
      (party.agus, party.dates),
      (party.dewi, party.mats),
    ]

    while not left.is_empty() {
      (carrier, id) = left.remove(each(0..left.size))
      carrier.accept(id)
      expect party.plan().split(',').list().count(it => it != "") == left.size
    }

    expect party.budi.send(Server.trips.my_bag())?.loads.map(it => it.spare.units) == [0, 0]
  })
}

test "case 8: once a companion has left, nothing is planned for them, even after a delay" {
  play(() => {
    party = planned_party()
    wait_until(10, "14:00")
    expect party.budi.send(Server.planned.for_me()).is_empty()
    expect party.siti.send(Server.planned.carriers()).is_empty()
    party.budi.set_trip(Trip { ..to_makassar(14, 23), leaves_at: hour(22) })
    expect party.budi.send(Server.planned.for_me()).is_empty()
  })
}

test "a sender still sees someone else's offer beside the planned carrier" with test_tabs {
  play(() => {
    party = planned_party()
    party.dewi.offer(party.dates)
    expect party.siti.open_tab("/").texts(css(".sending .badge"))
      == ["Someone has offered", "Planned carrier: Agus", "Planned carrier: Budi"]
  })
}
