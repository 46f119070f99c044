import tasks
import test_tabs { BrowserTab, css }
import server/scenarios { kill, start, wait }
import ../share/goods { Item }
import ../share/trip { Trip }
import ./main { play, wait_until }
import ./samples { flight, june, to_makassar, trip_by }
import ./scene_helpers { Group, group_with_one_accepted, invited, traveler }

with scenarios

const thorough: Inspection = Inspection { found: [1, 2], is_in_person: true }

const too_early = "You can mark it as handed over from 2027-06-12, once you've landed."

test "accepting takes the sender's request, and a whole inspection in person" {
  play(() => {
    (siti, budi) = (invited("Siti"), traveler("Budi", to_makassar(15)))
    id = siti.post_gifts("Dates", 3, :upg)
    budi.offer(id)
    expect budi.accept(id) fails e and e.message.contains("isn't asking you")

    siti.ask(id, budi)
    hasty =
      each(Inspection { ..thorough, found: [1, 1] }, Inspection { ..thorough, is_in_person: false })
    expect budi.send(Server.carrying.accept(budi.seen(id), hasty)) fails e
      and e.message.contains("tick every item")
    expect budi.room_to(:upg) == 5

    budi.accept(id)
    expect siti.posting(id).carrier == "Budi" and budi.room_to(:upg) == 2
  })
}

test "any change to the weight, contents or destination cancels the acceptance" {
  play(() => {
    Group { siti, budi, .. } = group_with_one_accepted()
    id = siti.parcel("Dates")
    change = each(0..7)
    siti.edit_parcel(id, it => match change {
      0 => it.goods.weight = 3.1
      1 => it.goods.weight = 2.9
      2 => it.goods.contents[0].quantity = 4
      3 => it.goods.contents[1].name = "Gold"
      4 => it.goods.contents.push(Item { id: 3, name: "Perfume" })
      5 => it.goods.contents.truncate(1)
      else => it.goods.destination = :cgk
    })

    expect siti.posting(id).stage is :unplaced and budi.room_to(:upg) == 5
    expect budi.send(Server.parcels.one(id)).pickup is none
  })
}

test "a new title, or someone else to meet it, leaves the acceptance alone" {
  play(() => {
    Group { siti, budi, .. } = group_with_one_accepted()
    id = siti.parcel("Dates")
    siti.edit_parcel(id, it => {
      it.title = "For Mother"
      it.pickup.name = "Pak Umar"
    })

    page = budi.send(Server.parcels.one(id))
    expect page.posting.stage is :accepted and page.pickup?.name == "Pak Umar"
  })
}

test "a parcel that has changed since it was inspected isn't accepted, even if it's changed back" {
  play(() => {
    (siti, budi) = (invited("Siti"), traveler("Budi", to_makassar(15)))
    id = siti.post_gifts("Dates", 3, :upg)
    siti.ask(id, budi)
    late = budi.accepting(id)
    for quantity in [9, 3] {
      siti.edit_parcel(id, it => it.goods.contents[0].quantity = quantity)
      expect budi.send(late) fails e and e.code == "changed_elsewhere"
    }
  })
}

test "of three companions who accept one parcel at once, one carries it" {
  play(() => {
    siti = invited("Siti")
    id = siti.post_gifts("Dates", 3, :upg)
    asked = ["Budi", "Dewi", "Agus"].map(name => traveler(name, to_makassar(15)))
    for rival in asked { siti.ask(id, rival) }
    rivals = each(asked, asked.reversed())
    call = siti.accepting(id)
    simulate(only: [], () => {
      replies = tasks.map_index(3, i => rivals[i].post_call(call))
      expect replies.count(reply => reply.contains("already has a carrier")) == 2
      expect rivals.count(rival => rival.room_to(:upg) == 5) == 2
    })
  })
}

test "of two parcels that only fit one at a time, a carrier can't accept both at once" {
  play(() => {
    (siti, budi) = (invited("Siti"), traveler("Budi", to_makassar(15)))
    ids = [siti.post_gifts("Rugs", 11, :cgk), siti.post_gifts("Dates", 4.1, :upg)]
    for id in ids { siti.ask(id, budi) }
    both = each(ids, [ids[1], ids[0]]).map(id => budi.accepting(id))
    simulate(only: [], () => {
      replies = tasks.map_index(2, i => budi.post_call(both[i]))
      expect replies.count(reply => reply.contains("You only have room for")) == 1
      expect ids.count(id => siti.posting(id).stage is :accepted) == 1
    })
  })
}

test "an acceptance is saved whole and once, even if the server crashes" {
  play(() => {
    (siti, budi) = (invited("Siti"), traveler("Budi", to_makassar(15)))
    id = siti.post_gifts("Dates", 2, :upg)
    siti.ask(id, budi)
    (retrying, call) = (budi.client.with_header("idempotency-key", "accept"), budi.accepting(id))
    _ = simulate(() => retrying.post_call(call))
    retrying.send(call)
    kill()
    start([])
    expect siti.posting(id).carrier == "Budi" and budi.room_to(:upg) == 3
  })
}

test "a carrier can't change their trip so that a parcel is over a limit, or stranded" {
  play(() => {
    Group { budi, .. } = group_with_one_accepted()
    expect budi.set_trip(to_makassar(17.5)) fails e and e.message.contains("0.5 kg over on GA 610")
    expect budi.set_trip(trip_by(15, [flight(:cgk, 16), flight(:upg, 20)])) fails e
      and e.message.contains("2.0 kg over on GA 981")
    expect budi.set_trip(trip_by(15, [flight(:upg, 30, false), flight(:amq, 30)])) fails e
      and e.message.contains("carrying a parcel to Makassar (UPG)")

    budi.set_trip(to_makassar(17))
    expect budi.room_to(:upg) == 0
  })
}

test "only its sender, its carrier or a leader can cancel an acceptance" {
  play(() => {
    Group { hasan, siti, budi, dewi, .. } = group_with_one_accepted()
    id = siti.parcel("Dates")
    releasing = Server.carrying.release(siti.seen(id))
    expect dewi.send(releasing) fails e and e.kind is :forbidden

    [siti, budi, hasan][each(0..3)].send(releasing)
    expect siti.posting(id).stage is :unplaced and budi.room_to(:upg) == 5
    expect budi.accept(id) fails e and e.kind is :forbidden
  })
}

test "a parcel that's in the air can't be repacked, and one that's handed over can't be touched" {
  play(() => {
    Group { hasan, siti, budi, .. } = group_with_one_accepted()
    id = siti.parcel("Dates")
    handing_over = Server.carrying.hand_over(budi.seen(id))
    expect budi.send(handing_over) fails e and e.message == too_early
    expect siti.withdraw(id) fails e and e.kind is :forbidden
    another = siti.post_gifts("Caps", 1, :upg)
    siti.ask(another, budi)

    wait_until(10, "14:00")
    expect budi.accept(another) fails e and e.message.contains("already set off")
    expect siti.edit_parcel(id, it => it.goods.weight = 1) fails e
      and e.message.contains("on its way")
    siti.edit_parcel(id, it => it.pickup.name = "Pak Umar")

    wait_until(12, "09:00")
    expect hasan.send(handing_over) fails e and e.kind is :forbidden
    budi.send(handing_over)
    expect siti.posting(id).stage is :handed_over
    expect siti.cancel(id) fails e and e.message == "This parcel has already been handed over."
  })
}

test "a pilgrim who is delayed moves their departure, and can accept parcels again" {
  play(() => {
    Group { siti, budi, .. } = group_with_one_accepted()
    id = siti.parcel("Dates")
    another = siti.post_gifts("Caps", 1, :upg)
    siti.ask(another, budi)
    wait_until(10, "14:00")
    expect siti.posting(id).stage is :on_its_way
    expect budi.accept(another) fails e and e.message.contains("already set off")

    budi.set_trip(Trip { ..to_makassar(15), leaves_on: june(11) })
    budi.accept(another)
    expect siti.posting(another).carrier == "Budi" and budi.room_to(:upg) == 1

    // The first parcel is still his, and waits for the new departure and the landing day.
    handing_over = Server.carrying.hand_over(budi.seen(id))
    expect siti.posting(id).stage is :accepted
    expect budi.send(handing_over) fails e and e.message == too_early
    wait_until(12, "09:00")
    budi.send(handing_over)
    expect siti.posting(id).stage is :handed_over
  })
}

// ## Through the page

fn tick_everything(tab: BrowserTab) {
  tab.click("3 × Box of Ajwa dates")
  tab.click(css(".pledge input"))
  expect tab.is_disabled("Accept this parcel")
  tab.click("1 × Prayer mat")
}

test "a parcel is inspected, changed, inspected again, carried and handed over" with test_tabs {
  play(() => {
    (siti, budi) = (invited("Siti"), traveler("Budi", to_makassar(15)))
    id = siti.post_gifts("Dates", 3, :upg)
    sender = siti.open_tab("/parcels/{id}")
    sender.click("Ask Budi")
    tab = budi.open_tab("/parcels/{id}")
    tick_everything(tab)
    expect not tab.has_text(css("main"), "Ibu Ani")

    siti.edit_parcel(id, it => it.goods.weight = 4)
    wait(5s)
    expect not tab.is_checked("1 × Prayer mat") and tab.has_text(css(".pledge"), "4 kg")
    tick_everything(tab)
    tab.click("Accept this parcel")
    wait(5s)
    expect tab.texts(css(".pickup")) == ["Ibu Ani · 0812 555 0101"]
    expect sender.is_visible("Accepted by Budi")
    expect sender.is_visible("Lands in Makassar on Jun 12, on GA 610")

    sender.close()
    tab.close()
    wait_until(12, "09:00")
    landed = budi.open_tab("/parcels/{id}")
    landed.click("Mark as handed over")
    landed.click("Yes, it has")
    expect landed.is_visible("Handed over by Budi") and not landed.is_visible("Give it back")
  })
}

test "a carrier gives a parcel back" with test_tabs {
  play(() => {
    Group { siti, budi, .. } = group_with_one_accepted()
    id = siti.parcel("Dates")
    tab = budi.open_tab("/parcels/{id}")
    expect not tab.is_visible("Mark as handed over")
    tab.click("Give it back")
    tab.click("Yes, cancel it")
    expect tab.is_visible("Needs a carrier") and budi.room_to(:upg) == 5
  })
}
