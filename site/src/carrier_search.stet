// The companions who could take an unplaced parcel, for its sender or a leader.
import messages { translate }
import ../../src/asking { Candidate }
import ./companion_line { CompanionLine }
import ./words { day, kg }

table Say                        | text: Literal? {
  room(weight: Text, date: Text) | `Room for {weight} · lands {date}`
  ask(name: Text)                | `Ask {name}`
  stop_asking(name: Text)        | `Stop asking {name}`
  more(count: Int)               | `Show {count} more`
}

Say is translated

const first_shown = 6

pub view CarrierSearch(parcel_id: Str, candidates: [Candidate], may_ask: Bool) {
  var shows_all = false

  <section class="card stack candidates">
    <h2>{translate("Who can take it")}</h2>
    if candidates.is_empty() {
      <p class="empty">
        {translate(
          "Nobody who will be at that airport has enough room yet. Try splitting the parcel in two, or sending it to a bigger airport nearby."
        )}
      </p>
      return
    }
    <p class="muted">
      {translate(
        "Checked against every flight as far as that airport. The first to inspect and accept the parcel carries it."
      )}
    </p>
    <ul class="list">
      for i, candidate in candidates if @shows_all or i < first_shown {
        <CandidateRow parcel_id={parcel_id} candidate={candidate} may_ask={may_ask}/>
      }
    </ul>
    if not @shows_all and candidates.size > first_shown {
      <button class="ghost" on.click={@shows_all = true}>
        {say(:more(candidates.size - first_shown))}
      </button>
    }
  </section>
}

view CandidateRow(parcel_id: Str, candidate: Candidate, may_ask: Bool) {
  live name = candidate.companion.name

  <li>
    <CompanionLine companion={candidate.companion}>
      if candidate.stop is some(stop) {
        <span class="room">{say(:room(kg(stop.room), day(stop.lands_on)))}</span>
      }
      match candidate.standing {
        _ if candidate.obstacle is not none => <span class="badge danger">
          {translate("Can't take it now")}
        </span>
        some(:asked) => <span class="badge warning">{translate("Asked to inspect it")}</span>
        some(:offered) => <span class="badge success">{translate("Has offered")}</span>
        some(:declined) => <span class="badge">{translate("Said no")}</span>
        none => {}
      }
    </CompanionLine>
    if not may_ask { return }
    if candidate.standing is some(:asked) {
      <button
        class="ghost"
        aria-label={say(:stop_asking(@name))}
        on.click={await Server.asking.stop_asking(parcel_id, candidate.id)}
      >
        {translate("Cancel")}
      </button>
    } else {
      <button
        aria-label={say(:ask(@name))}
        on.click={await Server.asking.ask(parcel_id, candidate.id)}
      >
        {translate("Ask")}
      </button>
    }
  </li>
}
