import test_tabs { BrowserTab, css }
import server/scenarios { anonymous, wait }
import ./asking
import ./board
import ./main { play }
import ./people
import ./planning
import ./samples { to_jakarta, to_makassar }
import ./scene_helpers {
  Group, Member, busy_group, first_plan, group_to_plan, group_with_books, group_with_plan, invited,
  joined, signed_in,
}
import ./travelers

with scenarios

fn column(tab: BrowserTab, number: Int) -> List<Text> {
  tab.texts(css("tbody tr > :nth-child({number})"))
}

test "the leader sees what's unplaced and why, what's placed, and each bag" with test_tabs {
  play(() => {
    tab = busy_group().hasan.open_tab("/overview")
    expect tab.texts(css("main > .stats dd"))
      == ["14 kg", "4 parcels", "9.5 kg", "2 parcels", "2", "of 7 pilgrims", "2", "of 7 pilgrims"]
    expect column(tab, 1) == ["Abayas", "Carpet", "Chocolates", "Gifts for Mother"]
    expect column(tab, 4) == ["1.5 kg", "8 kg", "2.5 kg", "2 kg"]
    expect column(tab, 5) == ["0", "0", "3", "1"]
    expect column(tab, 6) == [
      "Nobody offers to go there",
      "Too heavy for any bag",
      "Sender needs to ask",
      "Waiting for inspection",
    ]
    tab.type(css("[type=search]"), "makassar")
    wait(1s)
    expect column(tab, 1) == ["Carpet", "Gifts for Mother"]

    tab.click("Placed parcels")
    expect column(tab, 2) == ["Siti", "Agus"]
      and column(tab, 3) == ["Makassar (UPG)", "Jakarta (CGK)"]

    tab.click("Bags")
    expect column(tab, 1) == ["Siti", "Agus", "Budi", "Dewi", "Hasan", "Admin", "Nur"]
    expect column(tab, 4)[2] == "14 kg" and column(tab, 5)[2] == "9.5 kg"
    expect column(tab, 6)[..5]
      == ["4 kg over", "2 kg over", "2.5 kg spare", "4 kg spare", "9 kg spare"]
  })
}

test "a new group's overview is empty" with test_tabs {
  play(() => {
    tab = signed_in("admin").open_tab("/overview")
    expect tab.texts(css("main > .stats dd"))[..2] == ["0 kg", "0 parcels"]
    expect tab.is_visible("No parcel is waiting for a carrier.")
  })
}

fn holdup_of(leader: Member, title: Str) -> Holdup? {
  leader.send(Server.overview.placement()).unplaced
    .first_where(it => it.posting.title == title)?.holdup
}

test "a parcel doesn't count on a companion who said no, ran out of room or was disabled" {
  play(() => {
    Group { hasan, budi, .. } = busy_group()
    budi.decline(budi.send(Server.board.waiting())[0].posting.id)
    expect holdup_of(hasan, "Gifts for Mother") is some(:all_declined)
    budi.set_trip(to_makassar(16))
    expect holdup_of(hasan, "Gifts for Mother") is some(:no_room)
    hasan.send(Server.people.set_disabled(budi.id, true))
    expect holdup_of(hasan, "Prayer mats") is some(:carrier_disabled)
  })
}

test "a no outlasts a new title or pickup, but not a new weight" {
  play(() => {
    (nur, agus, leader) =
      (invited("Nur"), scene_helpers.traveler("Agus", to_makassar(10)), signed_in("admin"))
    id = nur.post_gifts("Dates", 9, :cgk)
    agus.decline(id)
    nur.edit_parcel(id, it => {
      it.title = "Figs"
      it.pickup.name = "Pak Umar"
    })

    expect holdup_of(leader, "Figs") is some(:all_declined)
    nur.edit_parcel(id, it => it.goods.weight = 8)
    expect holdup_of(leader, "Figs") is some(:nobody_asked)
  })
}

test "a new weight, contents or destination clears an offer, and leaves a request" {
  play(() => {
    (nur, agus) = (invited("Nur"), scene_helpers.traveler("Agus", to_makassar(10)))
    budi = scene_helpers.traveler("Budi", to_makassar(10))
    (id, other_id) = (nur.post_gifts("Dates", 9, :cgk), nur.post_gifts("Mats", 9, :cgk))
    for offered in [id, other_id] { agus.offer(offered) }
    nur.ask(id, budi)
    change = each(0..3)
    nur.edit_parcel(id, it => match change {
      0 => it.goods.weight = 8
      1 => it.goods.contents[0].quantity = 4
      else => it.goods.destination = :upg
    })

    shown = [agus, budi].map(it => it.send(Server.asking.myself(id)).standing)
    expect shown.map(it => (it.is_asked, it.answer)) == [(false, none), (true, none)]
    expect not nur.posting(id).has_offer and nur.posting(other_id).has_offer
  })
}

test "only a leader gets the overview" {
  play(() => {
    siti = invited("Siti")
    expect siti.send(Server.overview.placement()) fails e and e.kind is :forbidden
    expect siti.send(Server.travelers.list()) fails e and e.kind is :forbidden
    expect anonymous().send(Server.overview.placement()) fails e and e.kind is :signed_out
  })
}

test "a sender's own bag isn't counted as room for their parcel" {
  play(() => {
    siti = invited("Siti")
    siti.set_trip(to_makassar(10))
    _ = siti.post_gifts("Dates", 2, :upg)
    expect holdup_of(signed_in("admin"), "Dates") is some(:nobody_going)
    expect not siti.send(Server.board.waiting())[0].fits_my_bag
  })
}

test "a bag at its limit isn't over, and a newcomer isn't counted yet" with test_tabs {
  play(() => {
    invited("Siti").set_trip(to_makassar(20))
    _ = joined("Stranger")
    tab = signed_in("admin").open_tab("/overview")
    expect tab.texts(css("main > .stats dd"))[4..] == ["0", "of 2 pilgrims", "1", "of 2 pilgrims"]
  })
}

test "a leader plans with one button, sees the result, and clears it after confirming"
    with test_tabs {
  play(() => {
    Group { hasan, .. } = group_to_plan()
    tab = hasan.open_tab("/overview")
    expect tab.texts(css(".plan dd")) == ["0 kg", "0 parcels", "20 kg", "5 parcels"]
    tab.click("Plan the parcels")
    expect tab.texts(css(".plan dd")) == ["18 kg", "4 parcels", "2 kg", "1 parcel"]
    expect column(tab, 1) == ["Abayas", "Carpet", "Dates", "Mats", "Toys"]
    expect column(tab, 5) == ["1", "1", "3", "3", "3"]
    expect column(tab, 6)[..2] == ["Room is planned for other parcels", "Sender needs to ask"]
    expect column(tab, 7) == ["", "Budi", "Agus", "Dewi", "Budi"]

    tab.click("Clear the plan")
    tab.click("Keep it")
    expect hasan.plan() == first_plan
    tab.click("Clear the plan")
    tab.click("Yes, clear it")
    expect tab.texts(css(".plan dd")) == ["0 kg", "0 parcels", "20 kg", "5 parcels"]
  })
}

test "the plan is only the reason when it's all that keeps a parcel from a planned carrier" {
  play(() => {
    Group { hasan, siti, nur, budi, agus, .. } = group_with_plan()
    dates = siti.parcel("Dates")
    (mats, abayas) = (nur.parcel("Mats"), nur.parcel("Abayas"))
    nur.ask(abayas, budi)
    expect holdup_of(hasan, "Abayas") is some(:room_planned)
    budi.decline(abayas)
    expect holdup_of(hasan, "Abayas") is some(:all_declined)

    // Agus has room for Dates, but has said no.
    agus.decline(dates)
    expect holdup_of(hasan, "Dates") is some(:room_planned)
    hasan.send(Server.planning.take_out(mats))
    expect holdup_of(hasan, "Dates") is some(:nobody_asked)

    nur.place(abayas, budi)
    expect holdup_of(hasan, "Carpet") is some(:no_room)
  })
}

test "the plan stops being the reason once everyone whose bag it fills has said no" with test_tabs {
  play(() => {
    Group { hasan, siti, budi, dewi, .. } = group_with_books()
    books = siti.parcel("Books")
    dewi.set_trip(to_jakarta(14, 20))
    _ = siti.post_gifts("Carpet", 6, :cgk)
    budi.decline(books)
    siti.ask(books, budi)
    hasan.fill_plan()
    expect hasan.plan() == "Carpet Dewi"
    expect reason_and_fits(hasan) == ("Room is planned for other parcels", 2)
    dewi.decline(books)
    expect reason_and_fits(hasan) == ("Waiting for inspection", 2)
    siti.stop_asking(books, budi)
    expect reason_and_fits(hasan) == ("Everyone with room said no", 2)
  })
}

fn reason_and_fits(leader: Member) -> (Text, Int) {
  (leader.reason_for("Books"), leader.send(Server.overview.placement()).unplaced[0].fits)
}

test "a parcel whose carrier is disabled isn't in the plan's totals" with test_tabs {
  play(() => {
    Group { hasan, siti, agus, .. } = group_with_plan()
    dates = siti.parcel("Dates")
    siti.place(dates, agus)
    hasan.send(Server.people.set_disabled(agus.id, true))
    tab = hasan.open_tab("/overview")
    expect tab.texts(css("main > .stats dd"))[..2] == ["20 kg", "5 parcels"]
    expect tab.texts(css(".plan dd")) == ["13 kg", "3 parcels", "2 kg", "1 parcel"]
  })
}
