// The companions who could take an unplaced parcel, for its sender or a leader.
import messages { translate }
import ../../src/asking { Candidate }
import ../../src/planning
import ./companion_line { CompanionLine }
import ./words { day, kg }

table Say                        | text: Literal? {
  room(weight: Text, date: Text) | `Room for {weight} · lands <date>{date}</date>`
  ask(name: Text)                | `Ask {name}`
  stop_asking(name: Text)        | `Stop asking {name}`
  plan_for(name: Text)           | `Plan it for {name}`
  more(count: Int)               | `Show {count} more`
}

Say is translated

const first_shown = 6

pub view CarrierSearch(
  parcel_id: Str,
  candidates: [Candidate],
  may_ask: Bool,
  may_plan: Bool,
  on.choose: Text,
) {
  var shows_all = false

  <section class="card stack candidates">
    <h2>{translate("Who can take it")}</h2>
    if candidates.is_empty() {
      <p class="empty">
        {translate(
          "Nobody who will be at that airport has enough room yet. Try splitting the parcel in two, or sending it to a bigger airport nearby."
        )}
      </p>
      return
    }
    <p class="muted">
      {translate(
        "Checked against every flight as far as that airport. The first to inspect and accept the parcel carries it."
      )}
    </p>
    <ul class="list">
      for i, candidate in candidates if @shows_all or i < first_shown {
        <li>
          <CandidateLine candidate={candidate}/>
          if may_plan {
            <PlanButton
              parcel_id={parcel_id}
              candidate={candidate}
              on.choose={await on.choose(candidate.id)}
            />
          }
          if may_ask { <AskButton parcel_id={parcel_id} candidate={candidate}/> }
        </li>
      }
    </ul>
    if not @shows_all and candidates.size > first_shown {
      <button class="ghost" on.click={@shows_all = true}>
        {say(:more(candidates.size - first_shown))}
      </button>
    }
  </section>
}

view CandidateLine(candidate: Candidate) {
  <CompanionLine companion={candidate.companion}>
    if candidate.stop is some(stop) {
      <span class="room">
        for i, part in say_parts(:room(kg(stop.room), day(stop.lands_on))) key i {
          <span class.date={part.tag == "date"}>{part.text}</span>
        }
      </span>
    }
    if candidate.is_planned {
      <span class="badge primary">{translate("Planned carrier")}</span>
    }
    match candidate.standing.stance() {
      _ if candidate.obstacle is not none => <span class="badge danger">
        {translate("Can't take it now")}
      </span>
      :asked => <span class="badge warning">{translate("Asked to inspect it")}</span>
      :offered => <span class="badge success">{translate("Has offered")}</span>
      :declined => <span class="badge">{translate("Said no")}</span>
      :silent => {}
    }
    if candidate.is_crowded_out {
      <span class="badge">{translate("Room is planned for other parcels")}</span>
    }
  </CompanionLine>
}

view PlanButton(parcel_id: Str, candidate: Candidate, on.choose) {
  if candidate.is_planned {
    <button on.click={await Server.planning.take_out(parcel_id)}>
      {translate("Take out of the plan")}
    </button>
  } else {
    <button aria-label={say(:plan_for(candidate.companion.name))} on.click={await on.choose()}>
      {translate("Plan it")}
    </button>
  }
}

view AskButton(parcel_id: Str, candidate: Candidate) {
  live name = candidate.companion.name

  if candidate.standing.is_asked {
    <button
      class="ghost"
      aria-label={say(:stop_asking(@name))}
      on.click={await Server.asking.stop_asking(parcel_id, candidate.id)}
    >
      {translate("Cancel")}
    </button>
  } else {
    <button
      aria-label={say(:ask(@name))}
      on.click={await Server.asking.ask(parcel_id, candidate.id)}
    >
      {translate("Ask")}
    </button>
  }
}
