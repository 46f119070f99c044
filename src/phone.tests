// Where words wrap depends on the phone's width and on the language, so these try several of each.
import test_tabs { css }
import server/scenarios
import ./main { play }
import ./scene_helpers { Group, group_with_books, group_with_plan }

with scenarios, test_tabs

const widths: [Int] = [320, 340, 360, 375, 390, 412, 430]

test "the plan's two totals are level with each other" {
  set_time_limit(120s)
  play(() => {
    tab = group_with_plan().hasan.open_tab("/")
    for language in ["en", "id"] {
      tab.visit("/overview?lang={language}")
      for width in widths {
        tab.resize(width, 800)
        tops = tab.bounding_boxes(css(".plan dd")).map(box => box.y)
        expect (language, width, tops[..2]) == (language, width, tops[2..])
      }
    }
  })
}

test "the date beside a match stays on one line" {
  set_time_limit(120s)
  play(() => {
    Group { siti, .. } = group_with_plan()
    dates = siti.parcel("Dates")
    tab = siti.open_tab("/")
    for (language, date) in [("en", "Jun 11"), ("id", "11 Jun")] {
      tab.visit("/parcels/{dates}?lang={language}")
      expect tab.texts(css(".room .date")) == [date, date, date]
      for width in widths {
        tab.resize(width, 800)
        line = tab.bounding_boxes(css(".candidates strong"))[0].height
        expect tab.bounding_boxes(css(".room .date")).all(box => box.height <= line)
        expect not tab.overflows_horizontally(css(".candidates"))
      }
    }
  })
}

test "an alert with the longest name for an item fits a phone" {
  play(() => {
    Group { siti, budi, .. } = group_with_books()
    books = siti.parcel("Books")
    siti.edit_parcel(books, it => it.goods.contents[0].name = "W".repeat(80))
    siti.place(books, budi)
    siti.cancel(books)
    tab = budi.open_tab("/")
    tab.resize(widths[0], 800)
    expect tab.has_text(css(".dismissible"), "8\u{a0}×\u{a0}WWW")
      and not tab.overflows_horizontally(css("html"))
  })
}
