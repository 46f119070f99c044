import calls { Edit }
import test_tabs { css }
import server/scenarios
import ./books { Trio, new_trio }
import ./carrying { placed, Placed }
import ./main { play }
import ./account
import ./parcels
import ./people
import ./scene_helpers {
  accept, cancel, edit_parcel, invited, news_at, place, reasons, seen_by, splitting_off,
}

with scenarios

test "a carrier is told that a parcel has changed, even once it's withdrawn" with test_tabs {
  play(() => {
    Placed { siti, budi, id, .. } = placed()
    edit_parcel(siti, id, it => it.goods.weight = 4)
    siti.send(Server.parcels.withdraw(seen_by(siti, id)))
    tab = budi.open_tab("/")
    expect tab.has_text(css(".news"), "Siti changed “Dates”, so your acceptance is canceled.")
    tab.click("Got it")
    expect tab.count(css(".news")) == 0 and reasons(siti).is_empty()
  })
}

test "the alert is also on the screen where a parcel is accepted" with test_tabs {
  play(() => {
    Placed { siti, budi, id, .. } = placed()
    siti.send(Server.carrying.release(seen_by(siti, id)))
    expect budi.open_tab("/parcels/{id}").has_text(css(".news"), "Take it out of your bag")
  })
}

test "both are told when a leader cancels an acceptance" {
  play(() => {
    Placed { siti, budi, id, .. } = placed()
    invited("Hasan", :leader).send(Server.carrying.release(seen_by(siti, id)))
    expect reasons(siti) == [:given_back] and reasons(budi) == [:taken_back]
  })
}

test "accepting again clears the alert, and a late dismissal doesn't clear the next" {
  play(() => {
    Placed { siti, budi, id, .. } = placed()
    edit_parcel(siti, id, it => it.goods.weight = 4)
    late = Server.alerts.dismiss(id, budi.send(Server.alerts.mine())[0].revision)
    accept(budi, id)
    expect reasons(budi).is_empty()

    edit_parcel(siti, id, it => it.goods.weight = 5)
    budi.send(late)
    expect reasons(budi) == [:repacked]
  })
}

// ## Which parcel it was

test "an alert tells two parcels with one title apart, and names a carrier's sender"
    with test_tabs {
  play(() => {
    Trio { hasan, siti, budi, books, .. } = new_trio()
    lighter = siti.send(splitting_off(siti, books, "Books", 1, [2]))
    for id in [copy books, copy lighter] { place(siti, id, budi) }
    cancel(siti, lighter)
    siti.send(Server.parcels.withdraw(seen_by(siti, lighter)))
    advice = "Take it out of your bag, and return it to its sender."
    first: List<Text> = [
      "Siti canceled your acceptance of “Books”. {advice}",
      "When it was accepted, it weighed 1 kg and held 2 × books. Its sender is Siti.",
    ]

    expect news_at(budi, "/") == first and news_at(budi, "/parcels/{books}") == first

    cancel(hasan, books)
    heavier = "When it was accepted, it weighed 3 kg and held 6 × books."
    second: List<Text> = [
      "Hasan canceled your acceptance of “Books”. {advice}",
      "{heavier} Its sender is Siti.",
    ]
    expect news_at(budi, "/") == second + first
    expect news_at(siti, "/") == [
      "Hasan canceled the acceptance of “Books”. Collect it, and find another carrier.",
      heavier,
    ]
    expect news_at(budi, "/?lang=id")[1]
      == "Saat disetujui, beratnya 3 kg dan isinya 6 × books. Penitipnya Siti."
  })
}

test "an alert keeps the goods that were accepted and their sender, whatever comes later"
    with test_tabs {
  play(() => {
    Trio { hasan, siti, budi, books } = new_trio()
    place(siti, books, budi)
    _ = siti.send(splitting_off(siti, books, "Books", 1, [2]))
    as_accepted = "When it was accepted, it weighed 4 kg and held 8 × books. Its sender is Siti."
    expect news_at(budi, "/").last() == as_accepted

    edit_parcel(siti, books, it => it.goods.weight = 2.5)
    expect news_at(budi, "/").last() == as_accepted
    _ = siti.send(Server.account.rename(Edit.of("Siti", "Aminah")))
    expect news_at(budi, "/").last() == as_accepted
    hasan.send(Server.people.set_disabled(siti.id, true))
    expect news_at(budi, "/").last() == as_accepted
  })
}
