import calls { Edit }
import test_tabs { css }
import server/scenarios
import ./account
import ./main { play }
import ./people
import ./scene_helpers { Group, group_with_books, group_with_one_accepted }

with scenarios

test "a carrier is told that a parcel has changed, even once it's withdrawn" with test_tabs {
  play(() => {
    Group { siti, budi, .. } = group_with_one_accepted()
    id = siti.parcel("Dates")
    siti.edit_parcel(id, it => it.goods.weight = 4)
    siti.withdraw(id)
    tab = budi.open_tab("/")
    expect tab.has_text(
      css(".dismissible"),
      "Siti changed “Dates”, so your acceptance is canceled.",
    )
    tab.click("Got it")
    expect tab.count(css(".dismissible")) == 0 and siti.cancellation_reasons().is_empty()
  })
}

test "the alert is also on the screen where a parcel is accepted" with test_tabs {
  play(() => {
    Group { siti, budi, .. } = group_with_one_accepted()
    id = siti.parcel("Dates")
    siti.cancel(id)
    expect budi.open_tab("/parcels/{id}").has_text(css(".dismissible"), "Take it out of your bag")
  })
}

test "both are told when a leader cancels an acceptance" {
  play(() => {
    Group { hasan, siti, budi, .. } = group_with_one_accepted()
    id = siti.parcel("Dates")
    hasan.cancel(id)
    expect siti.cancellation_reasons() == [:given_back]
      and budi.cancellation_reasons() == [:taken_back]
  })
}

test "accepting again clears the alert, and a late dismissal doesn't clear the next" {
  play(() => {
    Group { siti, budi, .. } = group_with_one_accepted()
    id = siti.parcel("Dates")
    siti.edit_parcel(id, it => it.goods.weight = 4)
    late = Server.cancellations.dismiss(id, budi.send(Server.cancellations.mine())[0].revision)
    budi.accept(id)
    expect budi.cancellation_reasons().is_empty()

    siti.edit_parcel(id, it => it.goods.weight = 5)
    budi.send(late)
    expect budi.cancellation_reasons() == [:repacked]
  })
}

// ## Which parcel it was

test "an alert tells two parcels with one title apart, and names a carrier's sender"
    with test_tabs {
  play(() => {
    Group { hasan, siti, budi, .. } = group_with_books()
    books = siti.parcel("Books")
    lighter = siti.send(siti.splitting_off(books, "Books", 1, [2]))
    for id in [books, lighter] { siti.place(id, budi) }
    siti.cancel(lighter)
    siti.withdraw(lighter)
    advice = "Take it out of your bag, and return it to its sender."
    first: List<Text> = [
      "Siti canceled your acceptance of “Books”. {advice}",
      "When it was accepted, it weighed 1 kg and held 2 × books. Its sender is Siti.",
    ]

    expect budi.alerts_at("/") == first and budi.alerts_at("/parcels/{books}") == first

    hasan.cancel(books)
    heavier = "When it was accepted, it weighed 3 kg and held 6 × books."
    second: List<Text> = [
      "Hasan canceled your acceptance of “Books”. {advice}",
      "{heavier} Its sender is Siti.",
    ]
    expect budi.alerts_at("/") == second + first
    expect siti.alerts_at("/") == [
      "Hasan canceled the acceptance of “Books”. Collect it, and find another carrier.",
      heavier,
    ]
    expect budi.alerts_at("/?lang=id")[1]
      == "Saat disetujui, beratnya 3 kg dan isinya 6 × books. Penitipnya Siti."
  })
}

test "an alert keeps the goods that were accepted and their sender, whatever comes later"
    with test_tabs {
  play(() => {
    Group { hasan, siti, budi, .. } = group_with_books()
    books = siti.parcel("Books")
    siti.place(books, budi)
    _ = siti.send(siti.splitting_off(books, "Books", 1, [2]))
    as_accepted = "When it was accepted, it weighed 4 kg and held 8 × books. Its sender is Siti."
    expect budi.alerts_at("/").last() == as_accepted

    siti.edit_parcel(books, it => it.goods.weight = 2.5)
    expect budi.alerts_at("/").last() == as_accepted
    _ = siti.send(Server.account.rename(Edit.of("Siti", "Aminah")))
    expect budi.alerts_at("/").last() == as_accepted
    hasan.send(Server.people.set_disabled(siti.id, true))
    expect budi.alerts_at("/").last() == as_accepted
  })
}

test "an alert has the current name of whoever canceled, and the sender's name at the time"
    with test_tabs {
  play(() => {
    Group { hasan, siti, budi, .. } = group_with_books()
    books = siti.parcel("Books")
    siti.place(books, budi)
    hasan.cancel(books)
    _ = siti.send(Server.account.rename(Edit.of("Siti", "Aminah")))
    _ = hasan.send(Server.account.rename(Edit.of("Hasan", "Pak Hasan")))
    [what, which] = budi.alerts_at("/") else panic("there should be one alert")
    expect what.starts_with("Pak Hasan canceled your acceptance")
    expect which.ends_with("Its sender is Siti.")
  })
}
