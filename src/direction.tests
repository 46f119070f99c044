// Text that runs right to left can pull what's around it out of order. A page's text doesn't show
// that, so these work it out as a browser does.
import calls { CallError, Edit }
import test_tabs { css }
import server/scenarios
import ../share/contact { Contact }
import ../share/goods { Goods, Item }
import ../share/trip { Trip }
import ./account
import ./carrying { Inspection }
import ./main { play }
import ./parcel { Pickup }
import ./parcels { Details }
import ./samples { to_jakarta }
import ./scene_helpers { Group, group_with_books }
import ./trips

with scenarios, test_tabs

// Returns the digits and punctuation that are drawn out of place in a line that runs left to right.
// It follows Unicode's bidirectional algorithm (UAX #9), for ASCII and Arabic letters.
fn displaced(line: Str) -> Text {
  var moved = "", between = "", enclosed = ""
  var depth = 0, is_reversed = false, is_overridden = false
  for c in line.chars {
    match c {
      // An isolate counts as one neutral character, once it's closed.
      '\u{2066}'..='\u{2068}' => depth += 1
      '\u{2069}' => {
        depth = max(depth - 1, 0)
        if depth == 0 { enclosed = "" }
      }
      '\u{2029}' => depth = 0
      _ if depth > 0 => if c is '!'..='~' | '×' | '·' { enclosed.push_char(c) }
      '\u{202e}' => is_overridden = true
      ' ' => {}
      '\u{621}'..='\u{64a}' | '\u{200f}' => {
        if is_reversed { moved.add(between) }
        (between, is_reversed) = ("", true)
      }
      _ if is_overridden => moved.push_char(c)
      'a'..='z' | 'A'..='Z' => (between, is_reversed) = ("", false)
      '0'..='9' if is_reversed => {
        moved.add("{between}{c}")
        between = ""
      }
      else => between.push_char(c)
    }
  }

  moved + enclosed
}

expect displaced("عمر · 0812 3456 7890") == "·081234567890"
expect displaced("2 × Kurma عجوة, 12 × Prayer mats") == ",12"
expect displaced("2 × Kurma عجوة dates, 12 × Prayer mats") == ""

fn visible(line: Str) -> Text { line.replace("\u{2068}", "").replace("\u{2069}", "") }

test "Arabic words leave a phone number as it was typed, and each quantity beside its item" {
  play(() => {
    Group { siti, budi, .. } = group_with_books()
    contents = [
      Item { id: 1, quantity: 2, name: "تمر" },
      Item { id: 2, quantity: 12, name: "سجادة" },
      Item { id: 3, name: "Kettle" },
    ]

    goods = Goods { weight: 1, destination: :cgk, contents }
    pickup = Pickup { name: "Ustadz Umar عمر", phone: "+62 812-3456-7890" }
    id = siti.post("Gifts", goods, pickup)
    siti.ask(id, budi)
    inspection = Inspection { found: [1, 2, 3], is_in_person: true }
    budi.send(Server.carrying.accept(budi.seen(id), inspection))

    (list, meeting) = ("2 × تمر, 12 × سجادة, 1 × Kettle", "Ustadz Umar عمر · +62 812-3456-7890")
    tab = budi.open_tab("/")
    var lines = tab.texts(css(".carrying small:not(.muted), .pickup"))
    tab.click("Gifts")
    lines += tab.texts(css(".parcel-label li, .pickup"))
    siti.cancel(id)
    lines.push(budi.alerts_at("/")[1])

    expect lines.map(visible) == [
      list,
      meeting,
      "2 × تمر",
      "12 × سجادة",
      "1 × Kettle",
      meeting,
      "When it was accepted, it weighed 1 kg and held {list}. Its sender is Siti.",
    ]
    expect lines.filter(line => displaced(line) != "") == []
  })
}

// Types `word` as every name, room, title, item and flight. Returns a parcel in each state.
fn fill_with(group: Group, word: Str) -> List<Text> {
  Group { hasan, siti, budi, .. } = group
  for member in [hasan, siti, budi] {
    _ = member.send(Server.account.rename(Edit.of(member.send(Server.account.my_name()), word)))
    contact = Contact { room: word, phone: "0812 555 0101" }
    _ = member.send(Server.account.set_contact(Edit.of(Contact {}, contact)))
  }

  contents = [Item { id: 1, quantity: 2, name: word }, Item { id: 2, name: "vape {word}" }]
  goods = Goods { weight: 0.5, destination: :cgk, contents }
  details = Details { title: word, goods, pickup: Pickup { name: word, phone: "0812 555 0102" } }
  ids = List.filled_by(6, _ => siti.send(Server.parcels.post(details)))
  for id in ids[..3] { siti.place(id, budi) }
  hasan.cancel(ids[1])
  siti.edit_parcel(ids[2], it => it.goods.weight = 0.6)
  budi.offer(ids[3])
  budi.decline(ids[4])
  hasan.choose(ids[5], budi)

  var route = to_jakarta(15, 20)
  route.flights[0].number = word
  budi.set_trip(route)
  ids
}

// A word that was pasted can bring the characters that override a direction, or end an isolate.
const endings: [Str] = ["", "\u{202e}", "\u{2069}\u{202e}", "\u{2067}", "\u{2029}\u{202e}"]

// This reads each screen as one line, so it doesn't rely on where a style sheet breaks them.
test "nothing that's typed rearranges what's around it, on any screen or in a refusal" {
  set_time_limit(5m)
  (ending, language) = (endings[each(0..endings.size)], each("en", "id"))
  play(() => {
    group = group_with_books()
    ids = fill_with(group, "Aعمر{ending}")
    var paths: List<Text> = ["/", "/board", "/trip", "/account", "/people"]
    for list in ["unplaced", "placed", "bags"] { paths.push("/overview?show={list}") }
    for id in ids { paths.push("/parcels/{id}") }
    paths += ["/parcels/{ids[0]}/edit", "/parcels/{ids[0]}/split"]

    var shown = List<(Text, Text)>()
    for reader in [group.hasan, group.budi, group.siti] {
      tab = reader.open_tab("/?lang={language}")
      for path in paths {
        tab.visit(path)
        if tab.is_visible(css(".count-field")) {
          tab.type(css(".count-field:nth-of-type(1) input"), "1")
          tab.type(css(".input input"), "0.1")
        }

        shown.push((path, tab.texts(css("body"))[0]))
      }

      tab.close()
    }

    for refusal in refusals(group, ids) { shown.push(("a refusal", refusal)) }
    expect shown.filter(it => displaced("{it.1} 1") != "").map(it => it.0) == []
  })
}

// Each kind that quotes something that was typed.
fn refusals(group: Group, ids: [Text]) -> List<Text> {
  Group { hasan, siti, budi, .. } = group
  route = budi.send(Server.trips.mine()) else never
  var late = copy route
  late.flights[0].lands_on.year = 2028
  [
    refusal_of(() => hasan.choose(ids[4], budi)),
    refusal_of(() => {
      _ = siti.send(siti.splitting_off(ids[3], "Part", 0.1, [3, 0]))
    }),
    refusal_of(() => budi.set_trip(Trip { ..route, bag_weight: 20 })),
    refusal_of(() => budi.set_trip(late)),
  ]
}

fn refusal_of(call: fn() fails CallError) -> Text {
  call() catch refusal { return refusal.message }
  panic("it wasn't refused")
}
