// The form for a pilgrim's own bag and flights.
import editing { Draft }
import icons { Icon }
import locale
import messages { translate }
import router
import ../../share/airports { Airport }
import ../../share/trip { Flight, Trip, max_flights }
import ../../share/typed { isolated }
import ../../src/suggested_routes { Route }
import ../../src/trips
import ./bag_card { collection_line, departure_line }
import ./form_fields { AirportField, BagKilosField }
import ./layout { Field, Shell }
import ./words { kg }

table Say                                     | text: Literal? {
  flight(number: Int)                         | `Flight {number}`
  remove(number: Int)                         | `Remove flight {number}`
  leg(flight: Text, weight: Text, date: Text) | `{flight} · Limit {weight} · lands {date}`
}

Say is translated

const saudi_airports: List<Airport> = Airport.all.filter(it => it.region is :saudi_arabia)

view TripScreen() at "/trip" in Shell {
  live saved = await Server.trips.mine()
  live routes = await Server.suggested_routes.list()
  var draft = Draft.of(@saved).preset((edit new) => {
    if @saved is none {
      new.switch(true)
      new.flights.add().id.set(0)
    }
  })

  fn start_from(template: Trip) {
    @draft.origin.set(template.origin)
    @draft.leaves_on.set(template.leaves_on)
    @draft.leaves_at.set(template.leaves_at)
    @draft.flights.set(template.flights)
  }

  <title>{translate("My bag and flights")}</title>
  <form
    class="editor"
    edits={edit @draft}
    key={1}
    on.submit={
      await Server.trips.save(form)
      router.push("/")
    }
  >
    <h1>{translate("My bag and flights")}</h1>
    <div class="card stack">
      <h2>{translate("My bag")}</h2>
      <p class="muted">
        {translate(
          "Weigh it as you'll check it in, without any parcels that you post or accept here. If you're unsure, round up."
        )}
      </p>
      <div class="fields">
        <BagKilosField label={translate("My bag weighs")} weight={edit @draft.bag_weight}/>
      </div>
      <label>
        <input type="checkbox" role="switch" checked={edit @draft.is_offering}/>
        {translate("Offer my spare kilos to the group")}
      </label>
    </div>
    if @saved is none and not @routes.is_empty() {
      <SuggestedRoutes routes={@routes} on.pick={start_from(value)}/>
    }
    <div class="card stack">
      <h2>{translate("Departure")}</h2>
      <div class="fields">
        <AirportField
          label={translate("Leaving from")}
          airport={edit @draft.origin}
          choices={saudi_airports}
        />
        <Field label={translate("Date")} type="date" value={edit @draft.leaves_on} required/>
        <Field label={translate("Saudi time")} type="time" value={edit @draft.leaves_at} required/>
      </div>
    </div>
    for leg, _flight in @draft.flights {
      <div class="card stack" role="group" aria-label={say(:flight(leg + 1))}>
        <div class="row">
          <h2>{say(:flight(leg + 1))}</h2>
          if @draft.flights.size > 1 {
            <button
              type="button"
              class="ghost icon end"
              aria-label={say(:remove(leg + 1))}
              on.click={_ = @draft.flights.remove(leg)}
            >
              <Icon name={icons.x}/>
            </button>
          }
        </div>
        <FlightFields flight={edit @draft.flights[leg]} is_last={leg + 1 == @draft.flights.size}/>
      </div>
    }
    if @draft.flights.size < max_flights {
      <button type="button" on.click={@draft.flights.add().id.set(Random.below(1 << 50))}>
        <Icon name={icons.plus}/>{translate("Add a connecting flight")}
      </button>
    }
    <footer>
      <button class="primary">{translate("Save my trip")}</button>
      <button type="button" class="ghost" on.click={router.push("/")}>{translate("Cancel")}</button>
    </footer>
  </form>
}

view SuggestedRoutes(routes: [Route], on.pick: Trip) {
  <div class="card stack">
    <h2>{translate("Flying with the others?")}</h2>
    <p class="muted">
      {translate("Start from their flights, and then check each limit against your own ticket.")}
    </p>
    <div class="fields pairs">
      for i, route in routes key i {
        <RouteButton route={route.template} on.pick={on.pick(route.template)}/>
      }
    </div>
  </div>
}

// This shows every part of the server's `Look`, so that no two routes look the same.
view RouteButton(route: Trip, on.pick) {
  cities = route.flights.map(it => Text(it.to.city)).join(" → ")

  <button type="button" class="plain route" on.click={on.pick()}>
    <strong>"{route.origin.city} → {cities}"</strong>
    <small>{departure_line(route)}</small>
    for leg, flight in route.flights key leg {
      <small>
        {say(:leg(isolated(flight.number), kg(flight.limit), locale.date(flight.lands_on)))} " · "
        {collection_line(route, leg)}
      </small>
    }
  </button>
}

view FlightFields(edit flight: Draft<Flight>, is_last: Bool) {
  <div class="fields pairs">
    <Field
      label={translate("Flight number")}
      placeholder="GA 981"
      value={edit @flight.number}
      required
    />
    <AirportField label={translate("Lands at")} airport={edit @flight.to}/>
    <Field label={translate("Lands on")} type="date" value={edit @flight.lands_on} required/>
    <BagKilosField label={translate("Baggage limit")} weight={edit @flight.limit}/>
  </div>
  if is_last {
    <p class="muted">{translate("This is your last flight, so you collect your bag here.")}</p>
  } else {
    <label>
      <input type="checkbox" checked={edit @flight.collects_bag}/>
      {translate("I collect my bag here, and can meet someone before my next flight")}
    </label>
  }
}
