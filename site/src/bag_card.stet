// A pilgrim's own bag: how full it is on each flight, and the room left to each airport.
import icons { Icon }
import locale
import messages { translate }
import ../../share/kilos { Kilos }
import ../../share/trip { Trip }
import ../../share/typed { isolated }
import ../../src/trips { Load, OwnBag }
import ./words { day, kg }

table Say                         | text: Literal? {
  leaves(date: Text, hour: Text)  | `Leaves {date} at {hour}, Saudi time`
  lands(flight: Text, date: Text) | `{flight} · lands {date}`
  spare(weight: Text)             | `{weight} spare`
  over(weight: Text)              | `{weight} over`
  bag(weight: Text)               | `Bag {weight}`
  parcels(weight: Text)           | `Parcels {weight}`
  limit(weight: Text)             | `Limit {weight}`
  room_to(city: Text)             | `Room to {city}`
}

Say is translated

pub view BagCard(bag: OwnBag) {
  <section class="card stack bag">
    <div class="row">
      <h2>{translate("My bag")}</h2>
      <a class="button small end" href="/trip">{translate("Edit my trip")}</a>
    </div>
    <p class="muted">
      if bag.has_left {
        {translate("You've set off. Travel safely!")}
      } else {
        {departure_line(bag.trip)}
      }
    </p>
    <ol class="legs">
      for leg, load in bag.loads key leg { <Leg route={bag.trip} leg={leg} load={load}/> }
    </ol>
    if bag.has_left { return }
    if bag.trip.is_offering {
      <dl class="rooms">
        for stop in bag.stops key stop.airport {
          <div><dt>{say(:room_to(stop.airport.city))}</dt><dd>{kg(stop.room)}</dd></div>
        }
      </dl>
    } else {
      <p class="muted">
        {translate("You aren't offering your spare kilos, so nobody can ask you to carry.")}
      </p>
    }
  </section>
}

view Leg(route: Trip, leg: Int, load: Load) {
  flight = route.flights.get(leg) else return

  <li>
    <div class="row">
      <h3>{route.start_of(leg).city} <Icon name={icons.move_right}/> {flight.to.city}</h3>
      <span class="end"><SpareBadge spare={load.spare}/></span>
    </div>
    <p class="muted">
      {say(:lands(isolated(flight.number), day(flight.lands_on)))} " · "
      {collection_line(route, leg)}
    </p>
    <Gauge own={route.bag_weight} carried={load.carried} limit={flight.limit}/>
  </li>
}

pub fn departure_line(route: Trip) -> Text {
  say(:leaves(locale.date(route.leaves_on), locale.time(route.leaves_at)))
}

pub fn collection_line(route: Trip, leg: Int) -> Text {
  if route.collects_after(leg) {
    translate("you collect your bag")
  } else {
    translate("bag checked through")
  }
}

pub view SpareBadge(spare: Kilos) {
  if spare < 0 {
    <span class="badge danger">{say(:over(kg(-spare)))}</span>
  } else {
    <span class="badge success">{say(:spare(kg(spare)))}</span>
  }
}

// The bar's whole width is the limit, or the bag's weight if that's more.
view Gauge(own: Kilos, carried: Kilos, limit: Kilos) {
  live whole = max(max(own, limit).units, 1)

  <div class="gauge" aria-hidden="true">
    <span class="own" style.width="{min(own, limit).units * 100 / @whole}%"></span>
    <span class="carried" style.width="{carried.units * 100 / @whole}%"></span>
    if own > limit { <span class="excess"></span> }
  </div>
  <p class="legend">
    <span><i class="own"></i>{say(:bag(kg(own)))}</span>
    if carried > 0 {
      <span><i class="carried"></i>{say(:parcels(kg(carried)))}</span>
    }
    <span class="end">{say(:limit(kg(limit)))}</span>
  </p>
}
