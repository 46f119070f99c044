// The first screen, with a pilgrim's own trip.
import messages { translate }
import ../../src/trips
import ./layout { Shell }

view HomeScreen() at "/" in Shell {
  live mine = await Server.trips.mine()

  <h1>{translate("My trip")}</h1>
  if @mine is some(entered) {
    <ol>
      for flight in entered.flights { <li>{flight.to.label()}</li> }
    </ol>
  }
}
