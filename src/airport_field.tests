import test_tabs
import server/scenarios
import ../share/airports { Airport }
import ./main { play }
import ./scene_helpers { Group, group_with_one_accepted, invited }

with scenarios, test_tabs

test "Enter picks the airport whose code was typed" {
  play(() => {
    tab = invited("Siti").open_tab("/trip")
    tab.type("Lands at", "KUL")
    tab.press("enter")
    expect tab.value("Lands at") == "Kuala Lumpur (KUL)"
  })
}

test "Enter keeps a destination that was only tapped" {
  play(() => {
    Group { siti, .. } = group_with_one_accepted()
    id = siti.parcel("Dates")
    tab = siti.open_tab("/parcels/{id}/edit")
    tab.type("What is it?", "For Mother")
    tab.click("Going to")
    tab.press("enter")
    if tab.is_visible("Save") { tab.click("Save") }

    saved = siti.posting(id)
    expect (saved.title, saved.going_to, saved.stage) == ("For Mother", "Makassar (UPG)", :accepted)
  })
}

test "each airport is picked by its code or its city, as a phone might type it" {
  set_time_limit(5m)
  play(() => {
    tab = invited("Siti").open_tab("/trip")
    var mistaken = List<Text>()
    for airport in Airport.all {
      for typed in ["{airport.code.lower_ascii()} ", Text(airport.city)] {
        tab.type("Lands at", typed)
        tab.press("enter")
        if tab.value("Lands at") != airport.label() { mistaken.push(typed) }
      }
    }

    expect mistaken == []
  })
}

test "Enter picks nothing in any airport field, until something is typed" {
  play(() => {
    (path, label) = each(("/trip", "Leaving from"), ("/trip", "Lands at"), ("/post", "Going to"))
    tab = invited("Siti").open_tab(path)
    if each(false, true) {
      tab.type(label, "ta")
      tab.press("enter")
    }

    was = tab.value(label)
    tab.click(label)
    tab.press("enter")
    expect tab.value(label) == was
  })
}
