import test_tabs { css }
import server/scenarios
import ../share/trip { Trip }
import ./asking
import ./main { play, wait_until }
import ./samples { hour, to_makassar }
import ./scene_helpers { Group, Member, group_with_plan }
import ./trips

with scenarios

test "a companion sees what's planned for them, and their spare kilos stay" with test_tabs {
  play(() => {
    Group { siti, budi, .. } = group_with_plan()
    tab = budi.open_tab("/")
    expect tab.texts(css(".planned .tag a")) == ["Carpet", "Toys"]
    expect tab.texts(css(".planned .tag small"))
      == ["Sent by Siti · going to Makassar", "Sent by Nur · going to Jakarta"]
    expect tab.is_visible("9 kg in all") and tab.texts(css(".rooms dd")) == ["9 kg", "6 kg"]
    expect siti.open_tab("/").count(css(".planned")) == 0
  })
}

test "planned parcels are apart from those that are carried, and each takes a no" with test_tabs {
  play(() => {
    Group { hasan, siti, budi, .. } = group_with_plan()
    carpet = siti.parcel("Carpet")
    siti.place(carpet, budi)
    tab = budi.open_tab("/")
    expect tab.texts(css(".carrying .tag-body > a")) == ["Carpet"]
    expect tab.texts(css(".planned .tag a")) == ["Toys"] and tab.is_visible("3 kg in all")
    tab.click("I can't take it: Toys")
    expect tab.count(css(".planned")) == 0 and hasan.plan() == "Dates Agus, Mats Dewi"
  })
}

test "senders ask their planned carriers from their first screens" with test_tabs {
  play(() => {
    Group { siti, nur, budi, .. } = group_with_plan()
    carpet = siti.parcel("Carpet")
    expect budi.accept(carpet) fails e and e.message.contains("isn't asking you")
    expect budi.send(Server.parcels.one(carpet)).pickup is none

    (sitis_tab, nurs_tab) = (siti.open_tab("/"), nur.open_tab("/"))
    expect nurs_tab.texts(css(".sending .badge"))
      == ["Needs a carrier", "Planned carrier: Budi", "Planned carrier: Dewi"]
    sitis_tab.click("Ask Budi: Carpet")
    sitis_tab.click("Ask Agus: Dates")
    nurs_tab.click("Ask Dewi: Mats")
    nurs_tab.click("Ask Budi: Toys")
    expect sitis_tab.texts(css(".sending .badge")) == [
      "Planned carrier: Agus",
      "Asked to inspect it",
      "Planned carrier: Budi",
      "Asked to inspect it",
    ]
    expect sitis_tab.count(css(".sending button")) == 0
    expect budi.open_tab("/").texts(css(".requests .tag a")) == ["Carpet", "Toys"]
  })
}

test "once asked, the planned carriers can accept in any order" {
  play(() => {
    Group { hasan, siti, nur, budi, agus, dewi } = group_with_plan()
    (carpet, dates) = (siti.parcel("Carpet"), siti.parcel("Dates"))
    (mats, toys) = (nur.parcel("Mats"), nur.parcel("Toys"))
    for sender in [siti, nur] {
      for it in sender.send(Server.my_plan.carriers()) {
        sender.send(Server.asking.ask(it.parcel_id, it.id))
      }
    }

    var left: List<(Member, Text)> = [(budi, carpet), (budi, toys), (agus, dates), (dewi, mats)]

    while not left.is_empty() {
      (carrier, id) = left.remove(each(0..left.size))
      carrier.accept(id)
      expect hasan.plan().split(',').list().count(it => it != "") == left.size
    }

    expect budi.send(Server.trips.my_bag())?.loads.map(it => it.spare.units) == [0, 0]
  })
}

test "once a companion has left, nothing is planned for them, even after a delay" {
  play(() => {
    Group { siti, budi, .. } = group_with_plan()
    wait_until(10, "14:00")
    expect budi.send(Server.my_plan.to_carry()).is_empty()
    expect siti.send(Server.my_plan.carriers()).is_empty()
    budi.set_trip(Trip { ..to_makassar(14, 23), leaves_at: hour(22) })
    expect budi.send(Server.my_plan.to_carry()).is_empty()
  })
}

test "a sender still sees someone else's offer beside the planned carrier" with test_tabs {
  play(() => {
    Group { siti, dewi, .. } = group_with_plan()
    dates = siti.parcel("Dates")
    dewi.offer(dates)
    expect siti.open_tab("/").texts(css(".sending .badge"))
      == ["Someone has offered", "Planned carrier: Agus", "Planned carrier: Budi"]
  })
}
