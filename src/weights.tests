// Typing a weight, or any other number. A browser is set to English unless a test says otherwise.
import random
import test_tabs { BrowserTab, css, open_blank_tab }
import server/scenarios
import ./main { play }
import ./parcels
import ./samples { to_jakarta }
import ./scene_helpers { Group, Member, group_with_books }
import ./trips

with scenarios, test_tabs

// Replaces what's in a field, a key at a time. A `<` is Backspace.
fn type_keys(tab: BrowserTab, field: Str, keys: Str) {
  tab.type(field, "")
  for key in keys.chars {
    tab.press(match key {
      '<' => "backspace"
      ' ' => "space"
      else => "{key}"
    })
  }
}

const save = "form .primary"
const limit_field = "[role=group] .input input"
const weight_field = ".input input"

test "a baggage limit is saved as it was typed, with a comma or a point" {
  play(() => {
    (language, spare) = each(("en", "2.5 kg spare"), ("id", "Sisa 2,5 kg"))
    tab = group_with_books().budi.open_tab("/trip?lang={language}")
    type_keys(tab, css(limit_field), each("17,6<5", "17,5", "17.5"))
    tab.click(css(save))
    expect tab.texts(css(".legs .badge")) == [spare]
  })
}

test "a baggage limit that has two marks, a second decimal or a unit is refused" {
  play(() => {
    budi = group_with_books().budi
    tab = budi.open_tab("/trip?lang={each("en", "id")}")
    for keys in ["17,55", "1,7.5", "17,50", "1.750", "17,5 kg"] {
      type_keys(tab, css(limit_field), keys)
      tab.click(css(save))
      expect tab.count(css(".field-error")) == 1
      expect budi.send(Server.trips.mine())?.flights[0].limit == 20
    }
  })
}

test "a limit may lack digits on one side of its comma, and have spaces around it or Arabic digits" {
  play(() => {
    budi = group_with_books().budi
    tab = budi.open_tab("/?lang={each("en", "id")}")
    for (typed, tenths) in [(",5", 5), (" 17,5 ", 175), ("17,", 170), ("١٧٫٥", 175)] {
      tab.visit("/trip")
      tab.type(css(limit_field), typed)
      tab.click(css(save))
      expect budi.send(Server.trips.mine())?.flights[0].limit.units == tenths
    }
  })
}

test "a weight with a comma outlasts a reload, and a slip on the split form" {
  play(() => {
    Group { siti, .. } = group_with_books()
    books = siti.parcel("Books")
    tab = siti.open_tab("/parcels/{books}/edit?lang=id")
    type_keys(tab, css(weight_field), "3,5")
    tab.reload()
    tab.click(css(save))
    expect siti.posting(books).goods.weight == 3.5

    tab.click("Bagi titipan ini")
    tab.type(css(".count-field input"), "1")
    type_keys(tab, css(weight_field), "0,6<5")
    expect tab.texts(css(".parts dd")) == ["3 kg", "0,5 kg"]
    tab.click(css(save))
    expect siti.send(Server.parcels.mine()).map(it => it.goods.weight) == [0.5, 3]
  })
}

// ## Any keys, in any field that takes a number

// Numbers are in tenths here. A field takes each multiple of its `step` from `least` to `most`.
table NumberField | selector: Str                       | step: Int | least: Int | most: Int {
  bag             | ".card:not([role]) .input input"    | 1         | 0          | 2000
  limit           | limit_field                         | 1         | 0          | 2000
  parcel          | weight_field                        | 1         | 1          | 500
  portion         | weight_field                        | 1         | 1          | 499
  quantity        | ".item-fields > :first-child input" | 10        | 10         | 9990
  count           | ".count-field input"                | 10        | 10         | 9980
}

// It's like a number, but may have a second mark or decimal, or a slip that's been corrected.
fn draw_keys(edit rng: random.Rng) -> Text {
  pieces: List<List<Text>> = [
    ["", "0", "1", "2", "17", "49", "120"],
    ["", ",", ",", ",", ".", "."],
    ["", "0", "5", "6"],
    ["", "", "", "<5", "<5", "<<", "5", ",5", ".5"],
  ]

  var keys = ""
  for choices in pieces { keys.add(choices[rng.below(choices.size)]) }

  keys
}

// What the keys leave in a field, as a person reads it. It's none if that isn't whole tenths.
fn meant_by(keys: Str) -> Int? {
  var typed = List<u8>()
  for key in keys.bytes {
    if key == '<' { _ = typed.pop() } else { typed.push(key) }
  }

  if not typed.any(it => it.is_digit()) { return none }
  mark = typed.find_where(it => not it.is_digit()) else typed.size
  decimals = typed[min(mark + 1, typed.size)..]
  if decimals.size > 1 or not decimals.all(it => it.is_digit()) { return none }
  (typed[..mark].parse_digits(10) else 0) * 10 + (decimals.parse_digits(10) else 0)
}

// Opens the field's form, with the rest of it filled in. Books is 50 kg of 999 items by then.
fn open_form(siti: Member, books: Str, tab: BrowserTab, field: NumberField) {
  siti.set_trip(to_jakarta(15, 20))
  for part in siti.send(Server.parcels.mine()) {
    if part.id != books { siti.withdraw(part.id) }
  }

  siti.edit_parcel(books, it => {
    it.goods.weight = 50
    it.goods.contents[0].quantity = 999
  })

  match field {
    :bag | :limit => tab.visit("/trip")
    :parcel | :quantity => tab.visit("/parcels/{books}/edit")
    :portion | :count => {
      tab.visit("/parcels/{books}/split")
      tab.type(css(NumberField.count.selector), "1")
      tab.type(css(weight_field), "1")
    }
  }
}

fn saved_in(siti: Member, field: NumberField) -> Int {
  route = siti.send(Server.trips.mine()) else never
  newest = siti.send(Server.parcels.mine())[0].goods
  match field {
    :bag => route.bag_weight.units
    :limit => route.flights[0].limit.units
    :parcel | :portion => newest.weight.units
    :quantity | :count => newest.contents[0].quantity * 10
  }
}

test "the number that's saved is the one that was typed, or else it's refused" {
  set_time_limit(5m)
  (language, browser) = each(("en", "en-US"), ("id", "en-US"), ("en", "id-ID"), ("id", "de-DE"))
  play(() => {
    Group { siti, .. } = group_with_books()
    books = siti.parcel("Books")
    open_blank_tab(browser: "phone").set_language(browser)
    tab = siti.open_tab("/?lang={language}", browser: "phone")
    var rng = random.new(7), mistaken = List<(NumberField, Text, Int?)>()
    for field in NumberField.all {
      for _ in 0..12 {
        open_form(siti, books, tab, field)
        (keys, was) = (draw_keys(edit rng), saved_in(siti, field))
        type_keys(tab, css(field.selector), keys)

        // The split form starts afresh each time.
        if field is not :portion | :count and rng.below(3) == 0 { tab.reload() }
        tab.click(css(save))

        meant = meant_by(keys)
        is_refused = tab.count(css(".field-error, .form-error")) > 0
        is_fair = meant is some(it)
          and field.least <= it <= field.most
          and (field.step == 1 or keys.bytes.all(key => key.is_digit()))
        is_right = if is_refused {
          not is_fair and saved_in(siti, field) == was
        } else {
          saved_in(siti, field) == meant
        }

        if not is_right {
          mistaken.push((field, keys, if is_refused { none } else { some(saved_in(siti, field)) }))
        }

        if is_refused { tab.click(css("form footer .ghost")) }
      }
    }

    expect mistaken == []
  })
}
