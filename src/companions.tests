import calls { Edit }
import test_tabs { css }
import server/scenarios
import ./account
import ./main { play }
import ./scene_helpers { invited }

test "a sender's room and WhatsApp number are shown with their parcel" with scenarios, test_tabs {
  play(() => {
    siti = invited("Siti")
    settings = siti.open_tab("/account")
    settings.type("Hotel and room", "Room 412")
    settings.type("WhatsApp number", "0812 555 01")
    settings.click("Save")

    tab = invited("Budi").open_tab("/parcels/{siti.post_gifts("Dates", 2, :upg)}")
    expect tab.has_text(css(".companion"), "Room 412")
    expect tab.attribute("WhatsApp", "href") == "https://wa.me/6281255501"
  })
}

test "a WhatsApp link reaches the number that was meant" with scenarios, test_tabs {
  play(() => {
    (phone, meant) = each(("+62 0812 3456 7890", "6281234567890"), ("055 123 4567", "966551234567"))
    siti = invited("Siti")
    _ = siti.send(Server.account.set_contact(Edit.of(Contact {}, Contact { phone })))
    tab = invited("Budi").open_tab("/parcels/{siti.post_gifts("Dates", 2, :upg)}")
    expect tab.attribute("WhatsApp", "href") == "https://wa.me/{meant}" and tab.is_visible(phone)
  })
}
