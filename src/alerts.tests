import test_tabs { css }
import server/scenarios { TestClient }
import ./carrying { accepting, placed, Placed }
import ./main { play }
import ./parcels { edit_parcel, seen_by }
import ./people { invited }

with scenarios

pub fn reasons(reader: TestClient) -> List<Reason> {
  reader.send(Server.alerts.mine()).map(it => it.reason)
}

test "a carrier is told that a parcel has changed, even once it's withdrawn" with test_tabs {
  play(() => {
    Placed { siti, budi, id, .. } = placed()
    edit_parcel(siti, id, it => it.goods.weight = 4)
    siti.send(Server.parcels.withdraw(seen_by(siti, id)))
    tab = budi.open_tab("/")
    expect tab.has_text(css(".news"), "Siti changed “Dates”, so your acceptance is canceled.")
    tab.click("Got it")
    expect tab.count(css(".news")) == 0 and reasons(siti).is_empty()
  })
}

test "the alert is also on the screen where a parcel is accepted" with test_tabs {
  play(() => {
    Placed { siti, budi, id, .. } = placed()
    siti.send(Server.carrying.release(seen_by(siti, id)))
    expect budi.open_tab("/parcels/{id}").has_text(css(".news"), "Take it out of your bag")
  })
}

test "both are told when a leader cancels an acceptance" {
  play(() => {
    Placed { siti, budi, id, .. } = placed()
    invited("Hasan", :leader).0.send(Server.carrying.release(seen_by(siti, id)))
    expect reasons(siti) == [:given_back] and reasons(budi) == [:taken_back]
  })
}

test "accepting again clears the alert, and a late dismissal doesn't clear the next" {
  play(() => {
    Placed { siti, budi, id, .. } = placed()
    edit_parcel(siti, id, it => it.goods.weight = 4)
    late = Server.alerts.dismiss(id, budi.send(Server.alerts.mine())[0].revision)
    budi.send(accepting(budi, id))
    expect reasons(budi).is_empty()

    edit_parcel(siti, id, it => it.goods.weight = 5)
    budi.send(late)
    expect reasons(budi) == [:repacked]
  })
}
