import test_tabs { css }
import server/scenarios { TestClient }
import ../share/trip { Trip }
import ./journey { Journey, cancel, hour, journey, june }
import ./main { play }
import ./parcels { shown_to }
import ./trips { set_trip }

with scenarios

fn news_at(reader: TestClient, path: Str) -> List<Text> {
  tab = reader.open_tab(path)
  shown = tab.texts(css(".news p"))
  tab.close()
  shown
}

fn change_trip(owner: TestClient, make_edit: fn(edit Trip)) {
  var entered = owner.send(Server.trips.mine()) else never
  make_edit(edit entered)
  set_trip(owner, entered)
}

test "a sender is told of a new departure, or of a new landing for their own parcel"
    with test_tabs {
  play(() => {
    Journey { budi, siti, dewi, dates, mats, .. } = journey()
    change_trip(budi, it => it.flights[1].lands_on = june(14))
    expect news_at(dewi, "/") == [
      "Budi, who is carrying “Mats”, has changed their trip. They leave on Jun 10, 2027 at 2:00 PM, Saudi time. Your parcel lands on Jun 14, 2027, on GA 610.",
    ]
    expect news_at(siti, "/") == [] and news_at(budi, "/") == []
    expect [dates, mats].all(id => shown_to(budi, id).carrier == "Budi")

    change_trip(budi, it => it.leaves_at = hour(16))
    expect news_at(siti, "/") == [
      "Budi, who is carrying “Dates”, has changed their trip. They leave on Jun 10, 2027 at 4:00 PM, Saudi time. Your parcel lands on Jun 11, 2027, on GA 981.",
    ]
    expect news_at(dewi, "/parcels/{mats}") == [
      "Budi, who is carrying “Mats”, has changed their trip. They leave on Jun 10, 2027 at 4:00 PM, Saudi time. Your parcel lands on Jun 14, 2027, on GA 610.",
    ]

    for sender in [copy siti, copy dewi] { sender.open_tab("/").click("Got it") }
    change_trip(budi, it => it.bag_weight = 12)
    expect news_at(siti, "/") == [] and news_at(dewi, "/") == []
  })
}

test "a parcel that's given back has only the alert about that" with test_tabs {
  play(() => {
    Journey { budi, dewi, mats, .. } = journey()
    change_trip(budi, it => it.flights[1].lands_on = june(14))
    expect news_at(dewi, "/").size == 1
    cancel(budi, mats)
    expect news_at(dewi, "/")
      == ["Budi canceled the acceptance of “Mats”. Collect it, and find another carrier."]
  })
}
