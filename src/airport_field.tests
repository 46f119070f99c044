import test_tabs
import server/scenarios
import ./carrying { Placed, placed }
import ./main { play }
import ./parcels { shown_to }
import ./people { pilgrim }

with scenarios, test_tabs

test "Enter picks the airport whose code was typed" {
  play(() => {
    tab = pilgrim("Siti").open_tab("/trip")
    tab.type("Lands at", "KUL")
    tab.press("enter")
    expect tab.value("Lands at") == "Kuala Lumpur (KUL)"
  })
}

test "Enter keeps a destination that was only tapped" {
  play(() => {
    Placed { siti, id, .. } = placed()
    tab = siti.open_tab("/parcels/{id}/edit")
    tab.type("What is it?", "For Mother")
    tab.click("Going to")
    tab.press("enter")
    if tab.is_visible("Save") { tab.click("Save") }

    saved = shown_to(siti, id)
    expect (saved.title, saved.going_to, saved.stage) == ("For Mother", "Makassar (UPG)", :accepted)
  })
}
