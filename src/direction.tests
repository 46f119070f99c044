// Text that runs right to left can pull what's around it out of order. A page's text doesn't show
// that, so these work it out as a browser does.
import test_tabs { css }
import server/scenarios
import ../share/goods { Goods, Item }
import ./alerts { news_at }
import ./books { Trio, new_trio }
import ./carrying { Inspection }
import ./journey { cancel }
import ./main { play }
import ./parcel { Pickup }
import ./parcels { Details, seen_by }
import ./asking

with scenarios, test_tabs

// Returns the digits and punctuation that are drawn out of place in a line that runs left to right.
// It follows Unicode's bidirectional algorithm (UAX #9), for ASCII and Arabic letters.
fn displaced(line: Str) -> Text {
  var moved = "", between = "", enclosed = ""
  var depth = 0, is_reversed = false, is_overridden = false
  for c in line.chars {
    match c {
      // An isolate counts as one neutral character, once it's closed.
      '\u{2066}'..='\u{2068}' => depth += 1
      '\u{2069}' => {
        depth = max(depth - 1, 0)
        if depth == 0 { enclosed = "" }
      }
      '\u{2029}' => depth = 0
      _ if depth > 0 => if c is '!'..='~' | '×' | '·' { enclosed.push_char(c) }
      '\u{202e}' => is_overridden = true
      ' ' => {}
      '\u{621}'..='\u{64a}' | '\u{200f}' => {
        if is_reversed { moved.add(between) }
        (between, is_reversed) = ("", true)
      }
      _ if is_overridden => moved.push_char(c)
      'a'..='z' | 'A'..='Z' => (between, is_reversed) = ("", false)
      '0'..='9' if is_reversed => {
        moved.add("{between}{c}")
        between = ""
      }
      else => between.push_char(c)
    }
  }

  moved + enclosed
}

// Chromium draws these as the model says.
expect displaced("عمر · 0812 3456 7890") == "·081234567890"
expect displaced("2 × Kurma عجوة, 12 × Prayer mats") == ",12"
expect displaced("2 × Kurma عجوة dates, 12 × Prayer mats") == ""

fn visible(line: Str) -> Text { line.replace("\u{2068}", "").replace("\u{2069}", "") }

test "Arabic words leave a phone number as it was typed, and each quantity beside its item" {
  play(() => {
    Trio { siti, budi, budi_id, .. } = new_trio()
    contents = [
      Item { id: 1, quantity: 2, name: "تمر" },
      Item { id: 2, quantity: 12, name: "سجادة" },
      Item { id: 3, name: "Kettle" },
    ]

    goods = Goods { weight: 1, destination: :cgk, contents }
    pickup = Pickup { name: "Ustadz Umar عمر", phone: "+62 812-3456-7890" }
    id = siti.send(Server.parcels.post(Details { title: "Gifts", goods, pickup }))
    siti.send(Server.asking.ask(id, budi_id))
    inspection = Inspection { found: [1, 2, 3], is_in_person: true }
    budi.send(Server.carrying.accept(seen_by(budi, id), inspection))

    (list, meeting) = ("2 × تمر, 12 × سجادة, 1 × Kettle", "Ustadz Umar عمر · +62 812-3456-7890")
    tab = budi.open_tab("/")
    var lines = tab.texts(css(".carrying small:not(.muted), .pickup"))
    tab.click("Gifts")
    lines += tab.texts(css(".parcel-label li, .pickup"))
    cancel(siti, id)
    lines.push(news_at(budi, "/")[1])

    expect lines.map(visible) == [
      list,
      meeting,
      "2 × تمر",
      "12 × سجادة",
      "1 × Kettle",
      meeting,
      "When it was accepted, it weighed 1 kg and held {list}. Its sender is Siti.",
    ]
    expect lines.filter(line => displaced(line) != "") == []
  })
}
