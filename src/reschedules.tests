import calls { ExportCall }
import tasks
import test_tabs { css }
import server/scenarios { kill, start }
import ../share/goods { Goods, Item }
import ../share/trip { Flight }
import ./main { play, wait_until }
import ./people
import ./samples { hour, june, to_makassar }
import ./scene_helpers { Group, Member, group_with_books, group_with_two_accepted }

with scenarios

test "a sender is told of a new departure, or of a new landing for their own parcel"
    with test_tabs {
  play(() => {
    Group { siti, budi, dewi, .. } = group_with_two_accepted()
    (dates, mats) = (siti.parcel("Dates"), dewi.parcel("Mats"))
    budi.change_trip(it => it.flights[1].lands_on = june(14))
    expect dewi.alerts_at("/") == [
      "Budi, who is carrying “Mats”, has changed their trip. They leave on Jun 10, 2027 at 2:00 PM, Saudi time. Your parcel lands on Jun 14, 2027, on GA 610.",
    ]
    expect siti.alerts_at("/") == [] and budi.alerts_at("/") == []
    expect [dates, mats].all(id => budi.posting(id).carrier == "Budi")

    budi.change_trip(it => it.leaves_at = hour(16))
    expect siti.alerts_at("/") == [
      "Budi, who is carrying “Dates”, has changed their trip. They leave on Jun 10, 2027 at 4:00 PM, Saudi time. Your parcel lands on Jun 11, 2027, on GA 981.",
    ]
    expect dewi.alerts_at("/parcels/{mats}") == [
      "Budi, who is carrying “Mats”, has changed their trip. They leave on Jun 10, 2027 at 4:00 PM, Saudi time. Your parcel lands on Jun 14, 2027, on GA 610.",
    ]

    for sender in [siti, dewi] { sender.open_tab("/").click("Got it") }
    budi.change_trip(it => it.bag_weight = 12)
    expect siti.alerts_at("/") == [] and dewi.alerts_at("/") == []
  })
}

test "a parcel that's given back has only the alert about that" with test_tabs {
  play(() => {
    Group { budi, dewi, .. } = group_with_two_accepted()
    mats = dewi.parcel("Mats")
    budi.change_trip(it => it.flights[1].lands_on = june(14))
    expect dewi.alerts_at("/").size == 1
    budi.cancel(mats)
    expect dewi.alerts_at("/") == [
      "Budi canceled the acceptance of “Mats”. Collect it, and find another carrier.",
      "When it was accepted, it weighed 1 kg and held 3 × Box of Ajwa dates, 1 × Prayer mat.",
    ]
  })
}

test "the two kinds of alert are shown together, and dismissed apart" with test_tabs {
  play(() => {
    Group { siti, budi, .. } = group_with_books()
    contents = [Item { id: 1, quantity: 5, name: "caps" }]
    caps = siti.post("Caps", Goods { weight: 1, destination: :cgk, contents })
    books = siti.parcel("Books")
    for id in [books, caps] { siti.place(id, budi) }
    budi.change_trip(it => it.flights[0].lands_on = june(12))
    budi.cancel(caps)
    both: List<Text> = [
      "Budi canceled the acceptance of “Caps”. Collect it, and find another carrier.",
      "When it was accepted, it weighed 1 kg and held 5 × caps.",
      "Budi, who is carrying “Books”, has changed their trip. They leave on Jun 10, 2027 at 2:00 PM, Saudi time. Your parcel lands on Jun 12, 2027, on GA 981.",
    ]

    expect siti.alerts_at("/") == both and siti.alerts_at("/parcels/{books}") == both
    siti.open_tab("/").click(css(".dismissible:not(.dismissible + .dismissible) button"))
    expect siti.alerts_at("/") == both[2..] and budi.alerts_at("/") == []
  })
}

fn reschedule_alerts(sender: Member) -> List<RescheduleAlert> {
  sender.send(Server.reschedules.mine())
}

fn dismissing(sender: Member) -> ExportCall<()> {
  shown = reschedule_alerts(sender)[0]
  Server.reschedules.dismiss(shown.parcel_id, shown.number)
}

test "only the departure, and a parcel's own flight and landing day, raise its alert" {
  play(() => {
    Group { siti, budi, dewi, .. } = group_with_two_accepted()
    (change, to_siti, to_dewi) =
      each((0, 1, 1), (1, 1, 0), (2, 1, 0), (3, 0, 1), (4, 0, 1), (5, 0, 0), (6, 0, 0))
    by_doha = Flight { id: 7, number: "QR 1", to: :doh, lands_on: june(10), limit: 30 }
    budi.change_trip(it => match change {
      0 => it.leaves_on = june(11)
      1 => it.flights[0].number = "SV 816"
      2 => it.flights[0].lands_on = june(12)
      3 => it.flights[1].number = "JT 778"
      4 => {
        it.flights[1].to = :sub
        it.flights.push(Flight { ..by_doha, to: :upg, lands_on: june(12) })
      }
      5 => it.flights.insert(0, by_doha)
      else => {
        (it.origin, it.is_offering) = (:med, false)
        for edit flight in it.flights { flight.limit = 25 }
      }
    })

    expect (reschedule_alerts(siti).size, reschedule_alerts(dewi).size) == (to_siti, to_dewi)
  })
}

test "a late dismissal doesn't clear a newer alert, even for the first dates or a new acceptance" {
  play(() => {
    Group { siti, budi, .. } = group_with_two_accepted()
    dates = siti.parcel("Dates")
    budi.change_trip(it => it.leaves_at = hour(16))
    late = dismissing(siti)
    match each(0..3) {
      0 => {}
      1 => siti.send(late)
      else => {
        budi.cancel(dates)
        siti.place(dates, budi)
      }
    }

    kill()
    start([])
    budi.set_trip(to_makassar(13, 20))
    budi.change_trip(it => it.leaves_at = hour(16))
    siti.send(late)
    expect reschedule_alerts(siti).size == 1
    siti.send(dismissing(siti))
    expect reschedule_alerts(siti).is_empty()
  })
}

test "a dismissal that crosses with a further change leaves the alert" {
  play(() => {
    Group { siti, budi, .. } = group_with_two_accepted()
    budi.change_trip(it => it.leaves_at = hour(16))
    dismissal = dismissing(siti)
    simulate(only: [], () => {
      _ = tasks.map_index(2, i => {
        if i == 0 { siti.send(dismissal) } else { budi.change_trip(it => it.leaves_at = hour(17)) }
      })

      expect reschedule_alerts(siti).map(it => it.schedule.leaves_at) == [hour(17)]
    })
  })
}

test "the alert outlasts a new title, another's dismissal and a disabled carrier" {
  play(() => {
    Group { hasan, siti, budi, .. } = group_with_two_accepted()
    dates = siti.parcel("Dates")
    budi.change_trip(it => it.leaves_at = hour(16))
    siti.edit_parcel(dates, it => it.title = "Figs")
    for other in [budi, hasan] { other.send(dismissing(siti)) }
    hasan.send(Server.people.set_disabled(budi.id, true))
    expect reschedule_alerts(siti).map(it => (it.title, it.carrier, it.schedule.leaves_at))
      == [("Figs", "Budi", hour(16))]
  })
}

test "the alert goes when the parcel is repacked, taken back or handed over" {
  play(() => {
    Group { siti, budi, dewi, .. } = group_with_two_accepted()
    dates = siti.parcel("Dates")
    budi.change_trip(it => it.leaves_at = hour(16))
    match each(0..3) {
      0 => siti.edit_parcel(dates, it => it.goods.weight = 4)
      1 => siti.cancel(dates)
      else => {
        wait_until(10, "18:00")
        budi.hand_over(dates)
      }
    }

    expect reschedule_alerts(siti).is_empty() and reschedule_alerts(dewi).size == 1
  })
}
