// The first screen has a pilgrim's own bag and parcels, and whatever is waiting for their answer.
import icons { Icon }
import messages { translate }
import ../../src/trips
import ./bag_card { BagCard }
import ./layout { Shell }

view HomeScreen() at "/" in Shell {
  live bag = await Server.trips.my_bag()

  <title>{translate("My trip")}</title>
  <header><h1>{translate("My trip")}</h1></header>
  <div class="columns halves">
    if @bag is some(bag) { <BagCard bag={bag}/> } else { <NoTripYet/> }
  </div>
}

view NoTripYet() {
  <div class="empty">
    <Icon name={icons.luggage}/>
    <h2>{translate("Start with your bag")}</h2>
    <p>
      {translate(
        "Enter its weight and your flights home, to see how many kilos you have spare or over."
      )}
    </p>
    <a class="button primary" href="/trip">{translate("Enter my trip")}</a>
  </div>
}
