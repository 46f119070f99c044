import test_tabs { css }
import server/scenarios
import ./main { play }
import ./parcels { post_gifts }
import ./people { pilgrim }

test "a sender's room and WhatsApp number are shown with their parcel" with scenarios, test_tabs {
  play(() => {
    siti = pilgrim("Siti")
    settings = siti.open_tab("/account")
    settings.type("Hotel and room", "Room 412")
    settings.type("WhatsApp number", "0812 555 01")
    settings.click("Save")

    tab = pilgrim("Budi").open_tab("/parcels/{post_gifts(siti, "Dates", 2, :upg)}")
    expect tab.has_text(css(".companion"), "Room 412")
    expect tab.attribute("WhatsApp", "href") == "https://wa.me/6281255501"
  })
}
