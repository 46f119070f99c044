import test_tabs { css }
import server/scenarios
import ../share/trip { Trip }
import ./carrying
import ./main { play, wait_until }
import ./people
import ./samples { flight, june, to_makassar, trip_by }
import ./scene_helpers { Group, busy_group, invited }

with scenarios

test "the board has each unplaced parcel, those that fit first, and each bag's room"
    with test_tabs {
  play(() => {
    tab = busy_group().budi.open_tab("/board")
    expect tab.texts(css(".tag a")) == ["Gifts for Mother", "Chocolates", "Carpet", "Abayas"]
    expect tab.texts(css(".tag-stub span")) == ["2 kg", "2.5 kg", "8 kg", "1.5 kg"]
    expect tab.count(css(".tag .badge")) == 2
    expect tab.texts(css(".spaces strong")) == ["Hasan", "Budi", "Siti", "Dewi"]
    expect tab.texts(css(".spaces .badge"))
      == ["Jakarta 9 kg", "Jakarta 6.5 kg", "Makassar 2.5 kg", "Jakarta 6 kg", "Surabaya 4 kg"]

    tab.type("Airport", "Makassar (UPG)")
    expect tab.texts(css(".tag a")) == ["Gifts for Mother", "Carpet"]
    expect tab.texts(css(".spaces strong")) == ["Budi"]
  })
}

test "an empty board says so" with test_tabs {
  play(() => {
    expect invited("Siti").open_tab("/board").texts(css(".empty"))
      == ["No parcel is waiting for a carrier.", "Nobody is offering room at the moment."]
  })
}

test "a bag comes off the board when its pilgrim stops offering, or leaves" {
  play(() => {
    Group { siti, budi, .. } = busy_group()
    siti.set_trip(Trip { ..to_makassar(24), is_offering: false })
    budi.set_trip(Trip { ..to_makassar(14), leaves_on: june(9) })
    wait_until(9, "14:00")
    expect siti.send(Server.board.spaces()).map(it => it.companion.name) == ["Hasan", "Dewi"]
  })
}

test "room that ends in Saudi Arabia isn't offered, since no parcel can go there" {
  play(() => {
    (budi, dewi) = (invited("Budi"), invited("Dewi"))
    budi.set_trip(trip_by(20, [flight(:ruh, 46), flight(:cgk, 20)]))
    dewi.set_trip(trip_by(18, [flight(:ruh, 46), flight(:cgk, 20)]))
    offered = budi.send(Server.board.spaces())
    expect offered.map(it => (it.companion.name, it.stops.map(stop => stop.airport.name)))
      == [("Dewi", ["cgk"])]
  })
}

test "a disabled sender's parcels can't be taken, and a disabled carrier is flagged"
    with test_tabs {
  play(() => {
    Group { hasan, siti, budi, .. } = busy_group()
    late = budi.accepting(budi.send(Server.board.waiting())[0].posting.id)
    carried_id = budi.send(Server.carrying.mine())[0].posting.id
    hasan.send(Server.people.set_disabled(siti.id, true))
    expect budi.send(Server.board.waiting()).map(it => it.posting.title) == ["Chocolates", "Abayas"]
    expect budi.send(late) fails e and e.kind is :not_found

    hasan.send(Server.people.set_disabled(budi.id, true))
    expect hasan.open_tab("/parcels/{carried_id}").is_visible("Budi is no longer in the group")
  })
}

test "a carrier's first screen has their requests, their load and what they carry" with test_tabs {
  play(() => {
    tab = busy_group().budi.open_tab("/")
    expect tab.is_visible("2 parcels fit your bag")
    expect tab.texts(css(".requests .tag-body > a")) == ["Gifts for Mother"]
    expect tab.texts(css(".legend span")) == [
      "Bag 14 kg", "Parcels 9.5 kg", "Limit 30 kg", "Bag 14 kg", "Parcels 3.5 kg", "Limit 20 kg",
    ]
    expect tab.attribute(css(".legs li:last-child .gauge .own"), "style")?.contains("70%") == true
    expect tab.attribute(css(".legs li:last-child .gauge .carried"), "style")?.contains("17%")
      == true
    expect tab.texts(css(".rooms dd")) == ["6.5 kg", "2.5 kg"]
    expect tab.texts(css(".carrying .tag-body > a")) == ["Prayer mats", "Dates for the neighbors"]
    expect tab.has_text(
      css(".carrying"),
      "3\u{a0}×\u{a0}Box of Ajwa dates, 1\u{a0}×\u{a0}Prayer mat",
    )
  })
}

test "a sender's first screen has each of their parcels, newest first" with test_tabs {
  play(() => {
    tab = busy_group().siti.open_tab("/")
    expect tab.count(css(".carrying, .requests")) == 0
    expect tab.texts(css(".sending .tag a"))
      == ["Carpet", "Gifts for Mother", "Dates for the neighbors"]
    expect tab.texts(css(".sending .badge"))
      == ["Needs a carrier", "Needs a carrier", "Accepted by Budi"]
  })
}

test "a sender's first screen shows an offer, for as long as it holds" with test_tabs {
  play(() => {
    Group { siti, dewi, .. } = busy_group()
    dewi.offer(siti.post_gifts("Perfume", 1, :sub))
    expect siti.open_tab("/").texts(css(".sending .badge.primary")) == ["Someone has offered"]
    dewi.set_trip(to_makassar(10))
    expect not siti.send(Server.parcels.mine())[0].has_offer
  })
}

test "the page can be read in Indonesian, with decimal commas and refusals too" with test_tabs {
  play(() => {
    tab = busy_group().budi.open_tab("/")
    tab.click("Indonesia")
    expect tab.texts(css(".legs .badge")) == ["Sisa 6,5 kg", "Sisa 2,5 kg"]
    tab.click("Ubah perjalanan")
    tab.type("Berat koper saya", "17.5")
    tab.click("Simpan perjalanan")
    expect tab.has_text(css(".form-error"), "di GA 610. Kembalikan satu titipan dulu.")
  })
}
