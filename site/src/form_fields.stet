// The fields that the trip's form and the parcel's share.
import editing { Draft }
import messages { translate }
import text_search
import widgets/combobox { Combobox }
import ../../share/airports { Airport }

// A number field takes a decimal comma on an Indonesian phone.
pub view KilosField(label: Str, ...input) {
  <div>
    <label>
      {label}
      <span class="input">
        <input type="number" step="0.1" inputmode="decimal" aria-label={label} required .../>
        <span>"kg"</span>
      </span>
    </label>
  </div>
}

// Picks an airport by its city or its code. Enter takes the best match, but only once something has
// been typed. Words that haven't led to a pick stop the form.
pub view AirportField(label: Str, edit airport: Draft<Airport>, choices: [Airport] = Airport.all) {
  live typed = if @airport.value() is none { Text(@airport.text()) } else { "" }
  live query = @typed.trim()

  // A whole code comes first, since KUL is also part of Bengkulu.
  live found = choices
    .filter(it => text_search.contains(it.label(), @query))
    .sorted_by(it => not text_search.equals_no_case(it.code, @query))

  <div>
    <label>
      {label}
      <Combobox
        text={@airport.value()?.label() else @typed}
        options={@found}
        mode={if @query.is_empty() { :suggest } else { :auto_highlight }}
        placeholder={translate("City or airport code")}
        aria-label={label}
        form-part={edit @airport}
        on.input={editing.enter_invalid(edit @airport, value)}
        on.pick={@airport.set(value)}
      >
        view row(option) { {option.label()} }
      </Combobox>
    </label>
  </div>
}
