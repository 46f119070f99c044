// A link whose address can't be built is still drawn, and just does nothing.
import calls { Edit }
import test_tabs { css }
import server/scenarios
import ../share/contact { Contact }
import ./account
import ./main { play }
import ./overview
import ./scene_helpers { Group, busy_group, group_with_one_accepted, invited }

with scenarios, test_tabs

test "a pilgrim goes from the board back to their trip" {
  play(() => {
    tab = invited("Siti").open_tab("/board")
    tab.click("My trip")
    expect tab.address() == "/" and tab.is_visible("Start with your bag")
    expect tab.texts(css("nav [aria-current]")) == ["My trip"]
    tab.click("Board")
    expect tab.texts(css("nav [aria-current]")) == ["Board"]
  })
}

test "every link on every screen has an address" {
  set_time_limit(120s)
  play(() => {
    Group { hasan, siti, budi, dewi, .. } = busy_group()

    // People write a dash for "none".
    _ = dewi.send(Server.account.set_contact(Edit.of(Contact {}, Contact { phone: "-" })))

    placement = hasan.send(Server.overview.placement())
    postings = placement.placed + placement.unplaced.map(it => it.posting)
    var paths: List<Text> = ["/", "/board", "/trip", "/post", "/account", "/people", "/nowhere"]
    for list in ["unplaced", "placed", "bags"] { paths.push("/overview?show={list}") }
    for posting in postings {
      paths += [
        "/parcels/{posting.id}",
        "/parcels/{posting.id}/edit",
        "/parcels/{posting.id}/split",
      ]
    }

    var dead = Set<Text>()
    for reader in [hasan, siti, budi, invited("Newcomer")] {
      tab = reader.open_tab("/")
      for path in paths {
        tab.visit(path)
        for label in tab.texts(css("a:not([href])")) { dead.add(label) }
      }

      tab.close()
    }

    expect dead == Set()
  })
}

test "whoever meets a parcel has a link to call them, if they have a number" {
  play(() => {
    Group { siti, budi, .. } = group_with_one_accepted()
    id = siti.parcel("Dates")
    siti.edit_parcel(id, it => it.pickup.phone = "+62 (0)812 555 0101")
    expect budi.open_tab("/").attribute(css(".pickup a"), "href") == "tel:+628125550101"
    siti.edit_parcel(id, it => it.pickup.phone = "-")
    expect budi.open_tab("/").count(css(".pickup a")) == 0
  })
}
