// The first screen has a pilgrim's own bag and parcels, and whatever is waiting for their answer.
import icons { Icon }
import messages { translate }
import ../../share/typed { isolated }
import ../../src/account
import ../../src/asking
import ../../src/board { Waiting }
import ../../src/cancellations
import ../../src/carrying { Carried }
import ../../src/my_plan { PlannedCarrier }
import ../../src/parcels { Posting }
import ../../src/reschedules
import ../../src/trips
import ./alert_list { AlertList }
import ./bag_card { BagCard }
import ./layout { Shell }
import ./parcel_parts { ParcelTag, PickupLine, StageBadge, contents_line }
import ./words { kg }

table Say                     | text: Literal? {
  fitting(count: Int)         | `{count, plural, one {# parcel fits} other {# parcels fit}} your bag`
  in_all(weight: Text)        | `{weight} in all`
  planned_carrier(name: Text) | `Planned carrier: {name}`
  ask(name: Text)             | `Ask {name}`
}

Say is translated

view HomeScreen() at "/" in Shell {
  live bag = await Server.trips.my_bag()
  live contact = await Server.account.my_contact()
  live cancellation_alerts = await Server.cancellations.mine()
  live reschedule_alerts = await Server.reschedules.mine()
  live waiting = await Server.board.waiting()
  live carried = await Server.carrying.mine()
  live sending = await Server.parcels.mine()
  live planned_for_me = await Server.my_plan.to_carry()
  live carriers = await Server.my_plan.carriers()
  live fitting = @waiting.count(it => it.fits_my_bag)

  <title>{translate("My trip")}</title>
  <header>
    <h1>{translate("My trip")}</h1>
    if @fitting > 0 {
      <a class="button primary" href="/board">{say(:fitting(@fitting))}</a>
    }
  </header>
  if @bag is not none and @contact.room.is_blank() and @contact.phone.is_blank() {
    <p class="alert">
      <a href="/account">
        {translate("Add your room or WhatsApp number, so that companions can find you.")}
      </a>
    </p>
  }
  <AlertList cancellation_alerts={@cancellation_alerts} reschedule_alerts={@reschedule_alerts}/>
  <Requests asking={@waiting.filter(it => it.asks_me)}/>
  <div class="columns halves">
    if @bag is some(bag) { <BagCard bag={bag}/> } else { <NoTripYet/> }
    <div class="stack roomy">
      <Carrying carried={@carried}/>
      <PlannedForMe postings={@planned_for_me}/>
      <Sending postings={@sending} carriers={@carriers}/>
    </div>
  </div>
}

view NoTripYet() {
  <div class="empty">
    <Icon name={icons.luggage}/>
    <h2>{translate("Start with your bag")}</h2>
    <p>
      {translate(
        "Enter its weight and your flights home, to see how many kilos you have spare or over."
      )}
    </p>
    <a class="button primary" href="/trip">{translate("Enter my trip")}</a>
  </div>
}

view Requests(asking: [Waiting]) {
  if asking.is_empty() { return }
  <div class="stack requests">
    <h2>{translate("You've been asked to carry")}</h2>
    <ul class="tags">
      for request in asking key request.posting.id {
        <ParcelTag posting={request.posting}>
          if request.fits_my_bag {
            <span class="badge warning">{translate("Meet and inspect it")}</span>
          } else {
            <span class="badge danger">{translate("Can't take it now")}</span>
          }
        </ParcelTag>
      }
    </ul>
  </div>
}

// It has each parcel's contents, to show at check-in or at customs.
view Carrying(carried: [Carried]) {
  if carried.is_empty() { return }
  <div class="stack carrying">
    <h2>{translate("Parcels I'm carrying")}</h2>
    <ul class="tags">
      for entry in carried key entry.posting.id {
        <ParcelTag posting={entry.posting}>
          <small>{contents_line(entry.posting.goods.contents)}</small>
          if entry.pickup is some(pickup) {
            <PickupLine pickup={pickup} sender={entry.posting.sender}/>
          }
        </ParcelTag>
      }
    </ul>
  </div>
}

view PlannedForMe(postings: [Posting]) {
  live no = translate("I can't take it")

  if postings.is_empty() { return }
  <div class="stack planned">
    <div class="row">
      <h2>{translate("Planned for me")}</h2>
      <strong class="end">{say(:in_all(kg(postings.sum(it => it.goods.weight))))}</strong>
    </div>
    <p class="muted">
      {translate(
        "A leader suggests these. You can inspect and accept each once its sender asks you."
      )}
    </p>
    <ul class="tags">
      for posting in postings {
        <ParcelTag posting={posting}>
          <button
            aria-label="{@no}: {posting.title}"
            on.click={await Server.asking.decline(posting.id)}
          >
            {@no}
          </button>
        </ParcelTag>
      }
    </ul>
  </div>
}

view Sending(postings: [Posting], carriers: [PlannedCarrier]) {
  <div class="stack sending">
    <div class="row">
      <h2>{translate("Parcels I'm sending")}</h2>
      <a class="button end" href="/post"><Icon name={icons.plus}/>{translate("Post a parcel")}</a>
    </div>
    if postings.is_empty() {
      <p class="empty">
        {translate("Too much for your bag? Post a parcel, and see which companions have room.")}
      </p>
    }
    <ul class="tags">
      for posting in postings {
        carrier = carriers.first_where(it => it.parcel_id == posting.id)

        <ParcelTag posting={posting}>
          if posting.has_offer {
            <span class="badge primary">{translate("Someone has offered")}</span>
          } else if carrier is none {
            <StageBadge posting={posting}/>
          }
          if carrier is some(chosen) { <AskPlanned carrier={chosen} title={posting.title}/> }
        </ParcelTag>
      }
    </ul>
  </div>
}

view AskPlanned(carrier: PlannedCarrier, title: Str) {
  live ask = say(:ask(isolated(carrier.name)))

  <span class="badge primary">{say(:planned_carrier(isolated(carrier.name)))}</span>
  if carrier.is_asked {
    <span class="badge warning">{translate("Asked to inspect it")}</span>
  } else {
    <button
      aria-label="{@ask}: {title}"
      on.click={await Server.asking.ask(carrier.parcel_id, carrier.id)}
    >
      {@ask}
    </button>
  }
}
