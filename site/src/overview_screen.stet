// The leader's screen. For anyone else its queries are refused, and they get the error page.
import messages { translate }
import widgets/dialog
import widgets/tabs
import ../../src/overview { Unplaced }
import ../../src/parcels { Posting }
import ../../src/planning
import ../../src/travelers
import ./layout { Shell }
import ./overview_tables { PlacedTable, TravelerTable, UnplacedTable }
import ./words { kg }

table Say                 | text: Literal? {
  parcels(count: Int)     | `{count, plural, one {# parcel} other {# parcels}}`
  of_pilgrims(count: Int) | `{count, plural, one {of # pilgrim} other {of # pilgrims}}`
}

Say is translated

type Tab = unplaced | placed | bags

view OverviewScreen(edit show: Tab = :unplaced) at "/overview" in Shell {
  live placement = await Server.overview.placement()
  live travelers = await Server.travelers.list()

  <title>{translate("Overview")}</title>
  <header><h1>{translate("Overview")}</h1></header>
  <dl class="stats">
    <Total
      label={translate("Still unplaced")}
      postings={@placement.unplaced.map(it => it.posting)}
    />
    <Total label={translate("Placed")} postings={@placement.placed}/>
    <Count
      label={translate("Bags over a limit")}
      count={@travelers.count(it => it.spare is some(spare) and spare < 0)}
      out_of={@travelers.size}
    />
    <Count
      label={translate("No trip yet")}
      count={@travelers.count(it => it.spare is none)}
      out_of={@travelers.size}
    />
  </dl>
  <PlanSummary waiting={@placement.unplaced.filter(it => it.holdup is not :carrier_disabled)}/>
  <tabs.Tabs
    id="lists"
    aria-label={translate("Overview")}
    items={Tab.all}
    selected={@show}
    on.select={@show = value}
  >
    view label(tab) { {tab_name(tab)} }
  </tabs.Tabs>
  <tabs.Panel id="lists">
    match @show {
      :unplaced => <UnplacedTable rows={@placement.unplaced}/>
      :placed => <PlacedTable rows={@placement.placed}/>
      :bags => <TravelerTable rows={@travelers}/>
    }
  </tabs.Panel>
}

view PlanSummary(waiting: [Unplaced]) {
  live planned = waiting.filter(it => it.planned is not none).map(it => it.posting)
  live unplanned = waiting.filter(it => it.planned is none).map(it => it.posting)

  fn confirm_clearing() -> Bool {
    await dialog.confirm(
      translate("Clear the whole plan?"),
      detail: translate("No parcel will have a planned carrier. Requests and acceptances stay."),
      accept: translate("Yes, clear it"),
      decline: translate("Keep it"),
      is_destructive: true,
    )
  }

  <section class="stack plan">
    <div class="row">
      <h2>{translate("The plan")}</h2>
      <button class="primary end" on.click={await Server.planning.fill()}>
        {translate("Plan the parcels")}
      </button>
      if not @planned.is_empty() {
        <button on.click={if await confirm_clearing() { await Server.planning.clear() }}>
          {translate("Clear the plan")}
        </button>
      }
    </div>
    <p class="muted">
      {translate(
        "The plan is advice, so senders still ask and carriers still inspect. Open a parcel to change its planned carrier."
      )}
    </p>
    <dl class="stats">
      <Total label={translate("With a planned carrier")} postings={@planned}/>
      <Total label={translate("Without a planned carrier")} postings={@unplanned}/>
    </dl>
  </section>
}

fn tab_name(tab: Tab) -> Text {
  match tab {
    :unplaced => translate("Unplaced parcels")
    :placed => translate("Placed parcels")
    :bags => translate("Bags")
  }
}

view Total(label: Str, postings: [Posting]) {
  <div>
    <dt>{label}</dt>
    <dd>{kg(postings.sum(it => it.goods.weight))}</dd>
    <dd>{say(:parcels(postings.size))}</dd>
  </div>
}

view Count(label: Str, count: Int, out_of: Int) {
  <div><dt>{label}</dt><dd>"{count}"</dd><dd>{say(:of_pilgrims(out_of))}</dd></div>
}
