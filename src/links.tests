// A link whose address can't be built is still drawn, and just does nothing.
import test_tabs
import server/scenarios
import ./main { play }
import ./people { pilgrim }

with scenarios, test_tabs

test "a pilgrim goes from the board back to their trip" {
  play(() => {
    tab = pilgrim("Siti").open_tab("/board")
    tab.click("My trip")
    expect tab.address() == "/" and tab.is_visible("Start with your bag")
  })
}
