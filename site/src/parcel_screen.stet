// One parcel: what's in it, where it stands, and what the viewer can do about it.
import calls
import messages { translate }
import router
import widgets/dialog
import ../../share/typed { isolated }
import ../../src/asking
import ../../src/cancellations
import ../../src/carrying
import ../../src/parcels { ParcelPage, Version }
import ../../src/planning
import ../../src/reschedules
import ./alert_list { AlertList }
import ./carrier_card { CarrierCard }
import ./carrier_search { CarrierSearch }
import ./companion_line { CompanionLine }
import ./inspection { CarryCard }
import ./layout { Shell }
import ./parcel_parts { BannedWarning, PickupLine, StageBadge, item_line, journey }
import ./words { kg }

view ParcelScreen(id: Text) at "/parcels/{id}" in Shell {
  live page = await Server.parcels.one(id)
  live candidates = await Server.asking.candidates(id)
  live me = await Server.asking.myself(id)
  live cancellation_alerts = await Server.cancellations.mine()
  live reschedule_alerts = await Server.reschedules.mine()
  live posting = @page.posting
  live decision = calls.deciding_on(Version { id, revision: @posting.revision })

  action withdraw() {
    skip if running

    if await dialog.confirm(
      translate("Withdraw this parcel?"),
      accept: translate("Withdraw it"),
      is_destructive: true,
    ) {
      await Server.parcels.withdraw(@decision.seen)
      router.push("/")
    }
  }

  <title>{@posting.title}</title>
  <header>
    <hgroup>
      <h1>{isolated(@posting.title)}</h1>
      <p class="row">{journey(@posting)} <StageBadge posting={@posting}/></p>
    </hgroup>
    if @page.actions.has(:update) {
      <a class="button" href="/parcels/{id}/edit">{translate("Edit parcel")}</a>
    }
    if @page.actions.has(:repack) {
      <a class="button" href="/parcels/{id}/split">{translate("Split this parcel")}</a>
    }
    if @page.actions.has(:withdraw) {
      <button class="ghost" on.click={withdraw()}>{translate("Withdraw")}</button>
    }
  </header>

  // Someone who is about to accept has to know if a canceled parcel may still be in their bag.
  <AlertList cancellation_alerts={@cancellation_alerts} reschedule_alerts={@reschedule_alerts}/>
  <div class="columns halves">
    <Label page={@page}/>
    <div class="stack">
      if @page.actions.has(:carry) {
        <CarryCard posting={@posting} me={@me}/>
      }
      if @page.actions.has(:see_candidates) {
        <CarrierSearch
          parcel_id={id}
          candidates={@candidates}
          may_ask={@page.actions.has(:ask)}
          may_plan={@page.actions.has(:plan)}
          on.choose={await Server.planning.choose(@decision.seen, value)}
        />
      }
      <CarrierCard
        page={@page}
        on.hand_over={await Server.carrying.hand_over(@decision.seen)}
        on.release={await Server.carrying.release(@decision.seen)}
      />
    </div>
  </div>
}

view Label(page: ParcelPage) {
  live goods = page.posting.goods

  <section class="card stack parcel-label">
    <dl>
      <div><dt>{@goods.destination.city}</dt><dd>{@goods.destination.code}</dd></div>
      <div><dt>{translate("Weight")}</dt><dd>{kg(@goods.weight)}</dd></div>
    </dl>
    <h2>{translate("Everything in it")}</h2>
    <ul class="list">
      for item in @goods.contents { <li>{item_line(item)}</li> }
    </ul>
    <BannedWarning names={@goods.contents.map(item => Text(item.name))}/>
    if page.part is not :sender {
      <h2>{translate("Sender")}</h2>
      <CompanionLine companion={page.sender}/>
    }
    if page.pickup is some(pickup) {
      <h2>{translate("Who meets it at the airport")}</h2>
      <PickupLine pickup={pickup} sender={page.posting.sender}/>
    }
  </section>
}
