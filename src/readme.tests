// The example in README.md, step by step.
import test_tabs { BrowserTab, css, open_tab }
import server/scenarios { becomes_true }
import ./account { join_by_form, sign_in_by_form }
import ./main { play }

with scenarios, test_tabs

test "two pilgrims join, and one carries the other's parcel" {
  play(() => {
    admin = open_tab("/", browser: "admin")
    budi = open_tab("/", browser: "budi")
    siti = open_tab("/", browser: "siti")
    join_by_form(budi, "Budi")
    join_by_form(siti, "Siti")
    expect budi.is_visible("Your group leader hasn't let you in yet.")

    sign_in_by_form(admin, "admin", "a-password")
    admin.click("People")
    admin.click("Let Budi in")
    admin.click("Let Siti in")
    expect soon_shows(budi, "Enter my trip") and soon_shows(siti, "Post a parcel")

    enter_trip(budi)
    expect budi.is_visible("5 kg spare")

    post_books(siti)
    expect siti.is_visible("Who can take it") and siti.is_visible("Room for 5 kg · lands Jun 11")
    admin.click("Overview")
    expect admin.is_visible("Sender needs to ask")

    siti.click("Ask Budi")
    expect siti.is_visible("Asked to inspect it")
    expect soon_shows(admin, "Waiting for inspection")

    expect soon_shows(budi, "You've been asked to carry")
    budi.click(css("a[href^='/parcels/']"))
    budi.click(css(".checklist label:not(.pledge) input"))
    budi.click(css(".pledge input"))
    budi.click("Accept this parcel")
    expect budi.is_visible("Accepted by Budi") and soon_shows(siti, "Accepted by Budi")
    budi.click("My trip")
    expect budi.is_visible("1 kg spare")

    expect soon_shows(admin, "No parcel is waiting for a carrier.")
  })
}

// An open page hears of someone else's change a moment later.
fn soon_shows(tab: BrowserTab, text: Str) -> Bool { becomes_true(15s, () => tab.is_visible(text)) }

fn enter_trip(tab: BrowserTab) {
  tab.click("Enter my trip")
  tab.type("My bag weighs", "15")
  tab.type("Date", "2027-06-10")
  tab.type("Saudi time", "14:00")
  tab.type("Flight number", "GA 981")
  tab.type("Lands at", "Jakarta")
  tab.press("enter")
  tab.type("Lands on", "2027-06-11")
  tab.type(css("[role=group] [inputmode=decimal]"), "20")
  tab.click("Save my trip")
}

fn post_books(tab: BrowserTab) {
  tab.click("Post a parcel")
  tab.type("What is it?", "Books")
  tab.type("Weight, with its wrapping", "4")
  tab.type("Going to", "Jakarta")
  tab.press("enter")
  tab.type("How many of item 1", "8")
  tab.type("Item 1", "books")
  tab.click("Post and find a carrier")
}
