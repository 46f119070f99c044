// The first screen has a pilgrim's own bag and parcels, and whatever is waiting for their answer.
import icons { Icon }
import messages { translate }
import ../../src/alerts
import ../../src/parcels { Posting }
import ../../src/trips
import ./alert_list { AlertList }
import ./bag_card { BagCard }
import ./layout { Shell }
import ./parcel_parts { ParcelTag, StageBadge }

view HomeScreen() at "/" in Shell {
  live bag = await Server.trips.my_bag()
  live news = await Server.alerts.mine()
  live sending = await Server.parcels.mine()

  <title>{translate("My trip")}</title>
  <header><h1>{translate("My trip")}</h1></header>
  <AlertList news={@news}/>
  <div class="columns halves">
    if @bag is some(bag) { <BagCard bag={bag}/> } else { <NoTripYet/> }
    <div class="stack roomy">
      <Sending postings={@sending}/>
    </div>
  </div>
}

view NoTripYet() {
  <div class="empty">
    <Icon name={icons.luggage}/>
    <h2>{translate("Start with your bag")}</h2>
    <p>
      {translate(
        "Enter its weight and your flights home, to see how many kilos you have spare or over."
      )}
    </p>
    <a class="button primary" href="/trip">{translate("Enter my trip")}</a>
  </div>
}

view Sending(postings: [Posting]) {
  <div class="stack sending">
    <div class="row">
      <h2>{translate("Parcels I'm sending")}</h2>
      <a class="button end" href="/post"><Icon name={icons.plus}/>{translate("Post a parcel")}</a>
    </div>
    if postings.is_empty() {
      <p class="empty">
        {translate("Too much for your bag? Post a parcel, and see which companions have room.")}
      </p>
    }
    <ul class="tags">
      for posting in postings {
        <ParcelTag posting={posting}><StageBadge posting={posting}/></ParcelTag>
      }
    </ul>
  </div>
}
