import test_tabs { BrowserTab, css }
import time
import server/scenarios { wait }
import ./main { play }
import ./samples { flight, hour, june, to_makassar, trip_by }
import ./scene_helpers { group_with_books, invited }

with scenarios

test "each pilgrim has a trip of their own" {
  play(() => {
    (siti, budi) = (invited("Siti"), invited("Budi"))
    siti.set_trip(to_makassar(18))
    expect siti.send(Server.trips.mine()) == to_makassar(18)
    expect budi.send(Server.trips.mine()) is none
  })
}

test "a route that nobody could fly is refused" {
  play(() => {
    siti = invited("Siti")
    expect siti.set_trip(trip_by(18, [flight(:cgk, 30), flight(:cgk, 20)])) fails e
      and e.message == "A flight can't land where it takes off."
    expect siti.set_trip(Trip { ..to_makassar(18), leaves_on: june(12) }) fails e
      and e.message == "A flight can't land before it takes off."
    expect siti.set_trip(Trip { ..to_makassar(18), origin: :sub }) fails e
      and e.message == "The trip home starts in Saudi Arabia."
  })
}

test "a departure is in Saudi time, and can't be put in the past" {
  play(() => {
    siti = invited("Siti")
    today_at = Trip { ..to_makassar(18), leaves_on: june(9) }
    expect siti.set_trip(Trip { ..today_at, leaves_at: hour(9) }) fails e
      and e.message == "That departure has already passed."

    soon = Trip { ..today_at, leaves_at: hour(9).plus(30m) }
    siti.set_trip(soon)
    wait(1h)
    siti.set_trip(Trip { ..soon, bag_weight: 19 })
  })
}

test "the 30 days count from the departure, for each flight" {
  play(() => {
    budi = invited("Budi")
    var entered = to_makassar(13, 20)
    entered.flights[0].lands_on = june(30)
    entered.flights[1].lands_on = time.Date.of(2027, 7, 10) else never
    budi.set_trip(entered)
    expect budi.set_trip(Trip { ..entered, leaves_on: june(9) }) fails e
      and e.field == "flights[1].lands_on"
      and e.message.starts_with("Flight 2, GA 610, lands more than 30 days")
  })
}

test "a longer trip from an earlier release is still a bag" {
  var late = to_makassar(13, 20)
  late.flights[1].lands_on.year = 2028
  expect Bag { trip: late }.room_to(:upg) == 7
}

// ## Through the page

fn type_flight(tab: BrowserTab, number: Int, city: Str, limit: Str) {
  group = "[aria-label='Flight {number}']"
  tab.type(css("{group} [placeholder='GA 981']"), "GA {number}")
  tab.type(css("{group} [role=combobox]"), city)
  tab.press("enter")
  tab.type(css("{group} [type=date]"), "2027-06-11")
  tab.type(css("{group} [inputmode=decimal]"), limit)
}

test "a pilgrim enters three flights, and sees what's spare on each" with test_tabs {
  play(() => {
    tab = invited("Siti").open_tab("/")
    tab.click("Enter my trip")
    tab.type("My bag weighs", "22.5")
    tab.type("Date", "2027-06-10")
    tab.type("Saudi time", "14:00")
    type_flight(tab, 1, "doh", "25")
    tab.click("Add a connecting flight")
    type_flight(tab, 2, "cgk", "30")
    tab.click("Add a connecting flight")
    type_flight(tab, 3, "makas", "20")
    tab.click(css("[aria-label='Flight 2'] [type=checkbox]"))
    tab.click("Save my trip")

    expect tab.texts(css(".legs .badge")) == ["2.5 kg spare", "7.5 kg spare", "2.5 kg over"]
    expect tab.texts(css(".legs .muted")) == [
      "GA 1 · lands Jun 11 · bag checked through",
      "GA 2 · lands Jun 11 · you collect your bag",
      "GA 3 · lands Jun 11 · you collect your bag",
    ]
    expect tab.texts(css(".rooms dt")) == ["Room to Jakarta", "Room to Makassar"]
    expect tab.texts(css(".rooms dd")) == ["2.5 kg", "0 kg"]
  })
}

test "a landing over 30 days after the departure is refused, at that flight" with test_tabs {
  play(() => {
    (language, refusal) = each(
      (
        "en",
        "Flight 1, GA 981, lands more than 30 days after your departure. Check its date and year.",
      ),
      (
        "id",
        "Penerbangan 1, GA 981, tiba lebih dari 30 hari setelah keberangkatan Anda. Periksa tanggal dan tahunnya.",
      ),
    )
    budi = group_with_books().budi
    (was, tab) = (budi.send(Server.trips.mine()), budi.open_tab("/trip?lang={language}"))
    for day in ["2028-06-11", "2027-07-11"] {
      tab.type(css("[role=group] [type=date]"), day)
      tab.click(css("form .primary"))
      expect budi.send(Server.trips.mine()) == was
      expect tab.texts(css("[role=group] .field-error")) == [refusal]
    }

    tab.type(css("[role=group] [type=date]"), "2027-07-10")
    tab.click(css("form .primary"))
    expect budi.send(Server.trips.mine())?.flights[0].lands_on == time.Date.of(2027, 7, 10)
  })
}

test "an airport that was typed over, and not picked, stops the form" with test_tabs {
  play(() => {
    siti = invited("Siti")
    siti.set_trip(trip_by(18, [flight(:cgk, 30)]))
    tab = siti.open_tab("/trip")
    expect tab.value("Lands at") == "Jakarta (CGK)"
    tab.type("Lands at", "Suroboyo")
    tab.click("Save my trip")
    expect tab.address() == "/trip"
      and tab.texts(css(".field-error")) == ["Choose one of the options."]
  })
}

test "a pilgrim drops a flight, and a screen that's behind can't bring it back" with test_tabs {
  play(() => {
    siti = invited("Siti")
    siti.set_trip(to_makassar(18))
    tab = siti.open_tab("/trip")
    tab.click("Remove flight 1")
    tab.click("Save my trip")
    expect tab.texts(css(".rooms dt")) == ["Room to Makassar"]

    late = Server.trips.save(Edit.of(some(to_makassar(18)), some(to_makassar(19))))
    expect siti.send(late) fails e and e.message.contains("has changed")
  })
}
