// The fields that the forms for a trip, a parcel and a split share.
import editing { Draft }
import messages { translate }
import text_search
import widgets/combobox { Combobox }
import ../../share/airports { Airport }
import ../../share/kilos { BagKilos, Kilos, ParcelKilos }

// ## Numbers
// None of these is `type="number"`. Such a field drops a mark that its browser doesn't use, so a
// weight of 17,5 would be saved as 175, and a quantity of ,65 as 65.

pub view QuantityInput(...input) {<input inputmode="numeric" required .../>}

// A tied field only reads a decimal comma if the page's or the browser's language has one. So this
// gives such text with a point, to be entered again, and none for any other.
fn with_point(typed: Str) -> Text? {
  if typed.has(',') { typed.trim().replace(",", ".") } else { none }
}

// No view or function can take a Draft<T>, so each type of weight needs a copy of this view. It
// uses a task, since after `on.input` a reload wouldn't put back what was typed.
pub view BagKilosField(label: Str, edit weight: Draft<BagKilos>) {
  task read_comma {
    restart on @weight

    typed = Text(@weight.text())
    if with_point(typed) is some(plain) { editing.enter(edit @weight, plain, shown: typed) }
  }

  <KilosInput label={label} value={edit @weight}/>
}

pub view ParcelKilosField(label: Str, edit weight: Draft<ParcelKilos>) {
  task read_comma {
    restart on @weight

    typed = Text(@weight.text())
    if with_point(typed) is some(plain) { editing.enter(edit @weight, plain, shown: typed) }
  }

  <KilosInput label={label} value={edit @weight}/>
}

pub view KilosField(label: Str, edit weight: Draft<Kilos>) {
  task read_comma {
    restart on @weight

    typed = Text(@weight.text())
    if with_point(typed) is some(plain) { editing.enter(edit @weight, plain, shown: typed) }
  }

  <KilosInput label={label} value={edit @weight}/>
}

view KilosInput(label: Str, ...input) {
  <div>
    <label>
      {label}
      <span class="input">
        <input inputmode="decimal" aria-label={label} required .../>
        <span>"kg"</span>
      </span>
    </label>
  </div>
}

// ## Airports

// Picks an airport by its city or its code. Enter takes the best match, but only once something has
// been typed. Words that haven't led to a pick stop the form.
pub view AirportField(label: Str, edit airport: Draft<Airport>, choices: [Airport] = Airport.all) {
  live typed = if @airport.value() is none { Text(@airport.text()) } else { "" }
  live query = @typed.trim()

  // A whole code comes first, since KUL is also part of Bengkulu.
  live found = choices
    .filter(it => text_search.contains(it.label(), @query))
    .sorted_by(it => not text_search.equals_no_case(it.code, @query))

  <div>
    <label>
      {label}
      <Combobox
        text={@airport.value()?.label() else @typed}
        options={@found}
        mode={if @query.is_empty() { :suggest } else { :auto_highlight }}
        placeholder={translate("City or airport code")}
        aria-label={label}
        form-part={edit @airport}
        on.input={editing.enter_invalid(edit @airport, value)}
        on.pick={@airport.set(value)}
      >
        view row(option) { {option.label()} }
      </Combobox>
    </label>
  </div>
}
