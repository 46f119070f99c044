// The first screen has a pilgrim's own bag and parcels, and whatever is waiting for their answer.
import icons { Icon }
import messages { translate }
import ../../src/account
import ../../src/alerts
import ../../src/board { Waiting }
import ../../src/carrying { Carried }
import ../../src/parcels { Posting }
import ../../src/reschedules
import ../../src/trips
import ./alert_list { AlertList }
import ./bag_card { BagCard }
import ./layout { Shell }
import ./parcel_parts { ParcelTag, PickupLine, StageBadge, item_line }

table Say             | text: Literal? {
  fitting(count: Int) | `{count, plural, one {# parcel fits} other {# parcels fit}} your bag`
}

Say is translated

view HomeScreen() at "/" in Shell {
  live bag = await Server.trips.my_bag()
  live contact = await Server.account.my_contact()
  live news = await Server.alerts.mine()
  live new_dates = await Server.reschedules.mine()
  live waiting = await Server.board.waiting()
  live carried = await Server.carrying.mine()
  live sending = await Server.parcels.mine()
  live fitting = @waiting.count(it => it.fits_my_bag)

  <title>{translate("My trip")}</title>
  <header>
    <h1>{translate("My trip")}</h1>
    if @fitting > 0 {
      <a class="button primary" href="/board">{say(:fitting(@fitting))}</a>
    }
  </header>
  if @bag is not none and @contact.room.is_blank() and @contact.phone.is_blank() {
    <p class="alert">
      <a href="/account">
        {translate("Add your room or WhatsApp number, so that companions can find you.")}
      </a>
    </p>
  }
  <AlertList news={@news} new_dates={@new_dates}/>
  <Requests asking={@waiting.filter(it => it.asks_me)}/>
  <div class="columns halves">
    if @bag is some(bag) { <BagCard bag={bag}/> } else { <NoTripYet/> }
    <div class="stack roomy">
      <Carrying carried={@carried}/>
      <Sending postings={@sending}/>
    </div>
  </div>
}

view NoTripYet() {
  <div class="empty">
    <Icon name={icons.luggage}/>
    <h2>{translate("Start with your bag")}</h2>
    <p>
      {translate(
        "Enter its weight and your flights home, to see how many kilos you have spare or over."
      )}
    </p>
    <a class="button primary" href="/trip">{translate("Enter my trip")}</a>
  </div>
}

view Requests(asking: [Waiting]) {
  if asking.is_empty() { return }
  <div class="stack requests">
    <h2>{translate("You've been asked to carry")}</h2>
    <ul class="tags">
      for request in asking key request.posting.id {
        <ParcelTag posting={request.posting}>
          if request.fits_my_bag {
            <span class="badge warning">{translate("Meet and inspect it")}</span>
          } else {
            <span class="badge danger">{translate("Can't take it now")}</span>
          }
        </ParcelTag>
      }
    </ul>
  </div>
}

// It has each parcel's contents, to show at check-in or at customs.
view Carrying(carried: [Carried]) {
  if carried.is_empty() { return }
  <div class="stack carrying">
    <h2>{translate("Parcels I'm carrying")}</h2>
    <ul class="tags">
      for entry in carried key entry.posting.id {
        <ParcelTag posting={entry.posting}>
          <small>{entry.posting.goods.contents.map(item_line).join(", ")}</small>
          if entry.pickup is some(pickup) {
            <PickupLine pickup={pickup} sender={entry.posting.sender}/>
          }
        </ParcelTag>
      }
    </ul>
  </div>
}

view Sending(postings: [Posting]) {
  <div class="stack sending">
    <div class="row">
      <h2>{translate("Parcels I'm sending")}</h2>
      <a class="button end" href="/post"><Icon name={icons.plus}/>{translate("Post a parcel")}</a>
    </div>
    if postings.is_empty() {
      <p class="empty">
        {translate("Too much for your bag? Post a parcel, and see which companions have room.")}
      </p>
    }
    <ul class="tags">
      for posting in postings {
        <ParcelTag posting={posting}>
          if posting.has_offer {
            <span class="badge primary">{translate("Someone has offered")}</span>
          } else {
            <StageBadge posting={posting}/>
          }
        </ParcelTag>
      }
    </ul>
  </div>
}
