// Typing a weight, in a browser that's set to English.
import test_tabs { BrowserTab, css }
import server/scenarios
import ./books { Trio, new_trio }
import ./main { play }
import ./parcels { shown_to }
import ./trips

with scenarios, test_tabs

// Replaces what's in a field, a key at a time. A `<` is Backspace.
fn type_keys(tab: BrowserTab, field: Str, keys: Str) {
  tab.type(field, "")
  for key in keys.chars {
    tab.press(if key == '<' { "backspace" } else { "{key}" })
  }
}

const save = "form .primary"
const limit_field = "[role=group] .input input"
const weight_field = ".input input"

test "a baggage limit is saved as it was typed, with a comma or a point" {
  play(() => {
    (language, spare) = each(("en", "2.5 kg spare"), ("id", "Sisa 2,5 kg"))
    tab = new_trio().budi.open_tab("/trip?lang={language}")
    type_keys(tab, css(limit_field), each("17,6<5", "17,5", "17.5"))
    tab.click(css(save))
    expect tab.texts(css(".legs .badge")) == [spare]
  })
}

test "a baggage limit that has two marks, or is finer than a tenth, is refused" {
  play(() => {
    budi = new_trio().budi
    tab = budi.open_tab("/trip?lang={each("en", "id")}")
    for keys in ["17,55", "1,7.5"] {
      type_keys(tab, css(limit_field), keys)
      tab.click(css(save))
      expect tab.count(css(".field-error")) == 1
      expect budi.send(Server.trips.mine())?.flights[0].limit == 20
    }
  })
}

test "a weight with a comma outlasts a reload, and a slip on the split form" {
  play(() => {
    Trio { siti, books, .. } = new_trio()
    tab = siti.open_tab("/parcels/{books}/edit?lang=id")
    type_keys(tab, css(weight_field), "3,5")
    tab.reload()
    tab.click(css(save))
    expect shown_to(siti, books).goods.weight == 3.5

    tab.click("Bagi titipan ini")
    tab.type(css(".count-field input"), "1")
    type_keys(tab, css(weight_field), "0,6<5")
    expect tab.texts(css(".parts dd")) == ["3 kg", "0,5 kg"]
    tab.click(css(save))
    expect siti.send(Server.parcels.mine()).map(it => it.goods.weight) == [0.5, 3]
  })
}
