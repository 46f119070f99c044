import test_tabs { BrowserTab, css }
import server/scenarios { stored_rows, wait }
import ./main { play }
import ./samples { gifts }
import ./scene_helpers { Group, group_with_one_accepted, invited }

with scenarios

test "a companion sees a parcel's contents, but not who meets it, and can't change it" {
  play(() => {
    (siti, budi) = (invited("Siti"), invited("Budi"))
    id = siti.post_gifts("Dates", 2, :upg)
    page = budi.send(Server.parcels.one(id))
    expect page.posting.goods == gifts(2, :upg) and page.pickup is none
    expect budi.send(Server.parcels.mine()).is_empty()

    was = siti.send(Server.parcels.details(id))
    refusal = "Only the parcel's sender can do that."
    expect budi.send(Server.parcels.details(id)) fails e and e.message == refusal
    expect budi.send(Server.parcels.update(id, Edit.of(was, was))) fails e and e.message == refusal
    expect budi.withdraw(id) fails e and e.message == refusal
  })
}

test "a parcel isn't withdrawn from a screen that's out of date" {
  play(() => {
    siti = invited("Siti")
    id = siti.post_gifts("Dates", 2, :upg)
    earlier = siti.seen(id)
    siti.edit_parcel(id, it => it.goods.weight = 3)
    expect siti.send(Server.parcels.withdraw(earlier)) fails e and e.code == "changed_elsewhere"
    siti.withdraw(id)
    expect siti.posting(id) fails e and e.message == "That parcel has been withdrawn."
  })
}

test "a parcel can't stay in Saudi Arabia, or hide one item behind another" {
  play(() => {
    siti = invited("Siti")
    expect siti.post_gifts("Dates", 2, :med) fails e and e.field == "goods.destination"
    id = siti.post_gifts("Dates", 2, :upg)
    expect siti.edit_parcel(id, it => it.goods.contents[1].id = 1) fails e
      and e.message == "List each item on a line of its own."
  })
}

test "nobody posts more while twenty of their parcels are waiting" {
  play(() => {
    siti = invited("Siti")
    for _ in 0..20 { _ = siti.post_gifts("Dates", 2, :upg) }
    expect siti.post_gifts("Dates", 2, :upg) fails e and e.message.contains("too many parcels")
    _ = invited("Budi").post_gifts("Dates", 2, :upg)
  })
}

test "a parcel that has a carrier isn't one of those twenty" {
  play(() => {
    siti = group_with_one_accepted().siti
    for _ in 0..20 { _ = siti.post_gifts("Dates", 2, :upg) }
    expect siti.send(Server.parcels.mine()).size == 21
  })
}

test "a withdrawn parcel leaves behind no request, and nobody to meet it" {
  play(() => {
    Group { siti, .. } = group_with_one_accepted()
    id = siti.parcel("Dates")
    siti.edit_parcel(id, it => it.goods.weight = 4)
    expect stored_rows("standings").size == 1 and stored_rows("pickups").size == 1
    siti.withdraw(id)
    expect stored_rows("standings").is_empty() and stored_rows("pickups").is_empty()
  })
}

// ## Through the page

fn fill_in(tab: BrowserTab, weight: Str) {
  tab.type("What is it?", "Gifts for Mother")
  tab.type("Weight, with its wrapping", weight)
  tab.type("Going to", "surab")
  tab.press("enter")
  tab.type("Item 1", "Prayer beads")
}

test "a pilgrim posts a parcel, edits it and withdraws it" with test_tabs {
  play(() => {
    tab = invited("Siti").open_tab("/post")
    fill_in(tab, "2.5")
    tab.type("How many of item 1", "12")
    tab.click("Add an item")
    tab.type("Item 2", "Air Zam-Zam")
    expect tab.is_visible("Airlines usually ban this from checked bags: Air Zam-Zam.")
    tab.click("Post and find a carrier")
    expect tab.texts(css(".parcel-label dd")) == ["SUB", "2.5 kg"]
    expect tab.texts(css(".parcel-label li")) == ["12 × Prayer beads", "1 × Air Zam-Zam"]

    tab.click("Edit parcel")
    tab.click("Remove item 2")
    tab.click("Save")
    expect tab.texts(css(".parcel-label li")) == ["12 × Prayer beads"]

    tab.click("Withdraw")
    tab.click("Withdraw it")
    expect tab.address() == "/" and tab.count(css(".tag")) == 0
  })
}

test "a weight of nothing is explained, and what was typed stays" with test_tabs {
  play(() => {
    tab = invited("Siti").open_tab("/post")
    fill_in(tab, "0")
    tab.click("Post and find a carrier")
    expect tab.is_visible("Enter a weight from 0.1 to 50 kg.")
      and tab.value("Item 1") == "Prayer beads"
  })
}

test "a parcel is posted once, even if the reply is lost" with test_tabs {
  play(() => {
    siti = invited("Siti")
    tab = siti.open_tab("/post")
    fill_in(tab, "2")
    tab.set_network(:lost_reply(1))
    tab.click("Post and find a carrier")
    wait(20s)
    expect siti.send(Server.parcels.mine()).size == 1 and tab.is_visible("Needs a carrier")
  })
}
