// The fields that the trip's form and the parcel's share.
import editing { Draft }
import messages { translate }
import text_search
import widgets/combobox { Combobox }
import ../../share/airports { Airport }
import ../../share/kilos { BagKilos, Kilos, ParcelKilos }

// A tied field only reads a decimal comma if the page's or the browser's language has one. So a
// task enters such text again, with a point. If `on.input` did that, a reload wouldn't put back
// what was typed. A view can't take a Draft<T>, so each type of weight has a field of its own.
pub view BagKilosField(label: Str, edit weight: Draft<BagKilos>) {
  task read_either_mark {
    restart on @weight

    typed = Text(@weight.text())
    if typed.has(',') { editing.enter(edit @weight, with_point(typed), shown: typed) }
  }

  <KilosInput label={label} value={edit @weight}/>
}

pub view ParcelKilosField(label: Str, edit weight: Draft<ParcelKilos>) {
  task read_either_mark {
    restart on @weight

    typed = Text(@weight.text())
    if typed.has(',') { editing.enter(edit @weight, with_point(typed), shown: typed) }
  }

  <KilosInput label={label} value={edit @weight}/>
}

pub view KilosField(label: Str, edit weight: Draft<Kilos>) {
  task read_either_mark {
    restart on @weight

    typed = Text(@weight.text())
    if typed.has(',') { editing.enter(edit @weight, with_point(typed), shown: typed) }
  }

  <KilosInput label={label} value={edit @weight}/>
}

fn with_point(typed: Str) -> Text { typed.trim().replace(",", ".") }

// A number field would drop the mark that its browser doesn't use, and so make 17,5 into 175.
view KilosInput(label: Str, ...input) {
  <div>
    <label>
      {label}
      <span class="input">
        <input inputmode="decimal" aria-label={label} required .../>
        <span>"kg"</span>
      </span>
    </label>
  </div>
}

// Picks an airport by its city or its code. Enter takes the best match, but only once something has
// been typed. Words that haven't led to a pick stop the form.
pub view AirportField(label: Str, edit airport: Draft<Airport>, choices: [Airport] = Airport.all) {
  live typed = if @airport.value() is none { Text(@airport.text()) } else { "" }
  live query = @typed.trim()

  // A whole code comes first, since KUL is also part of Bengkulu.
  live found = choices
    .filter(it => text_search.contains(it.label(), @query))
    .sorted_by(it => not text_search.equals_no_case(it.code, @query))

  <div>
    <label>
      {label}
      <Combobox
        text={@airport.value()?.label() else @typed}
        options={@found}
        mode={if @query.is_empty() { :suggest } else { :auto_highlight }}
        placeholder={translate("City or airport code")}
        aria-label={label}
        form-part={edit @airport}
        on.input={editing.enter_invalid(edit @airport, value)}
        on.pick={@airport.set(value)}
      >
        view row(option) { {option.label()} }
      </Combobox>
    </label>
  </div>
}
