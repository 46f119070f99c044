// What happens to two parcels as their carrier sets off, is delayed and lands.
import test_tabs { css }
import server/scenarios
import ../share/trip { Trip }
import ./carrying
import ./main { play, wait_until }
import ./samples { gifts, hour, june, to_makassar }
import ./scene_helpers { Group, group_with_two_accepted }

with scenarios

// ## Handing over

test "nobody hands a parcel over at takeoff, so a delayed carrier can't fill its kilos again" {
  play(() => {
    Group { hasan, siti, budi, .. } = group_with_two_accepted()
    dates = siti.parcel("Dates")
    wait_until(10, "14:01")
    for user in [siti, budi, hasan] {
      expect user.hand_over(dates) fails e and e.kind is :forbidden
    }

    budi.set_trip(Trip { ..to_makassar(13, 20), leaves_at: hour(22) })
    expect budi.room_to(:cgk) == 1
    expect siti.ask(siti.post_gifts("Rugs", 5, :cgk), budi) fails e
      and e.message == "They can't take this parcel now. Choose someone else."
  })
}

test "only its carrier hands a parcel over, once its landing day begins in eastern Indonesia" {
  play(() => {
    Group { hasan, siti, budi, dewi, .. } = group_with_two_accepted()
    (dates, mats) = (siti.parcel("Dates"), dewi.parcel("Mats"))
    wait_until(10, "17:59")
    expect budi.hand_over(dates) fails e and e.message.contains("from 2027-06-11")
    wait_until(10, "18:00")
    budi.hand_over(dates)

    wait_until(11, "17:59")
    expect budi.hand_over(mats) fails e and e.message.contains("from 2027-06-12")
    wait_until(each(11, 13), "18:00")
    for user in [dewi, hasan] {
      expect user.hand_over(mats) fails e
        and e.message == "Only the parcel's carrier can mark it as handed over."
    }

    budi.hand_over(mats)
    expect [dates, mats].all(id => budi.posting(id).stage is :handed_over)
  })
}

test "a carrier who lands on the day that they leave still has to have left" {
  play(() => {
    var early = Trip { ..to_makassar(13, 20), leaves_at: hour(2) }
    early.flights[0].lands_on = june(10)
    Group { siti, budi, .. } = group_with_two_accepted(early)
    dates = siti.parcel("Dates")
    wait_until(10, "01:59")
    expect budi.hand_over(dates) fails e and e.message.contains("from 2027-06-10")
    wait_until(10, "02:00")
    budi.hand_over(dates)
  })
}

test "a carrier is shown the day from which they can hand over, and a sender never can"
    with test_tabs {
  play(() => {
    Group { siti, budi, dewi, .. } = group_with_two_accepted()
    (dates, mats) = (siti.parcel("Dates"), dewi.parcel("Mats"))
    note = "You can mark it as handed over from Jun 12, once you've landed."
    tab = budi.open_tab("/parcels/{mats}")
    expect tab.is_visible(note) and not tab.is_visible("Mark as handed over")
    tab.close()

    wait_until(10, "18:00")
    expect budi.open_tab("/parcels/{mats}").is_visible(note)
    landed = budi.open_tab("/parcels/{dates}")
    expect landed.is_visible("Mark as handed over") and not landed.has_text(css("main"), "You can")
    expect not siti.open_tab("/parcels/{dates}").has_text(css("main"), "handed over")
  })
}

// ## Canceling

const ask_them = "The carrier has already left. To cancel the acceptance, ask them or a leader."

test "a sender can cancel until their carrier leaves, and again if the carrier is delayed" {
  play(() => {
    Group { siti, budi, dewi, .. } = group_with_two_accepted()
    (dates, mats) = (siti.parcel("Dates"), dewi.parcel("Mats"))
    wait_until(10, "13:59")
    siti.cancel(dates)
    wait_until(10, "14:00")
    expect dewi.cancel(mats) fails e and e.message == ask_them

    budi.set_trip(Trip { ..to_makassar(13, 20), leaves_at: hour(22) })
    wait_until(10, "21:59")
    dewi.cancel(mats)
    expect budi.cancellation_reasons() == [:taken_back, :taken_back]
  })
}

test "a carrier who has left keeps their list for customs, until a leader cancels" {
  play(() => {
    Group { hasan, siti, budi, .. } = group_with_two_accepted()
    dates = siti.parcel("Dates")
    wait_until(10, "14:00")
    expect siti.cancel(dates) fails e and e.message == ask_them
    expect siti.withdraw(dates) fails e and e.message == ask_them
    first = budi.send(Server.carrying.mine())[0]
    expect first.posting.id == dates and first.posting.goods == gifts(5, :cgk)
    expect first.pickup?.name == "Ibu Ani"

    hasan.cancel(dates)
    expect siti.cancellation_reasons() == [:given_back]
      and budi.cancellation_reasons() == [:taken_back]
  })
}

test "after the departure, a carrier can still cancel, and so can a leader who is the sender" {
  play(() => {
    Group { hasan, siti, budi, .. } = group_with_two_accepted()
    dates = siti.parcel("Dates")
    caps = hasan.post_gifts("Caps", 1, :cgk)
    hasan.place(caps, budi)
    wait_until(10, "14:00")
    budi.cancel(dates)
    hasan.cancel(caps)
    expect siti.cancellation_reasons() == [:given_back]
      and budi.cancellation_reasons() == [:taken_back]
  })
}

test "a sender whose carrier has left is shown whom to ask, in place of the button" with test_tabs {
  play(() => {
    Group { siti, budi, .. } = group_with_two_accepted()
    dates = siti.parcel("Dates")
    tab = siti.open_tab("/parcels/{dates}")
    expect tab.is_visible("Take it back") and not tab.is_visible(ask_them)
    tab.close()

    wait_until(10, "14:00")
    later = siti.open_tab("/parcels/{dates}")
    expect later.is_visible(ask_them) and not later.is_visible("Take it back")
    expect not budi.open_tab("/parcels/{dates}").is_visible(ask_them)
    later.click("Indonesia")
    expect later.has_text(css(".carrier"), "Pembawanya sudah berangkat. Untuk membatalkan")
  })
}
