// The group's board, with the parcels that need a carrier beside the bags that have room.
import messages { translate }
import ../../share/airports { Airport }
import ../../src/board { Space, Waiting }
import ./companion_line { CompanionLine }
import ./layout { Shell }
import ./parcel_parts { ParcelTag }
import ./words { kg }

view BoardScreen(edit to: Airport? = none) at "/board" in Shell {
  live waiting = await Server.board.waiting()
  live spaces = await Server.board.spaces()
  live in_use = Airport.all.filter(airport => {
    airport == @to
      or @waiting.any(it => it.posting.goods.destination == airport)
      or @spaces.any(space => stops_at(space, airport))
  })

  <title>{translate("Board")}</title>
  <header>
    <h1>{translate("Board")}</h1>
    <select aria-label={translate("Airport")} value={edit @to}>
      <option value="">{translate("Every airport")}</option>
      for airport in @in_use { <option value={airport.name}>{airport.label()}</option> }
    </select>
    <a class="button primary" href="/post">{translate("Post a parcel")}</a>
  </header>
  <div class="columns halves">
    <WaitingList shown={@waiting.filter(it => @to is none or it.posting.goods.destination == @to)}/>
    <SpaceList shown={@spaces.filter(space => stops_at(space, @to))}/>
  </div>
}

// With no airport, any stop will do.
fn stops_at(space: Space, airport: Airport?) -> Bool {
  airport is none or space.stops.any(stop => stop.airport == airport)
}

view WaitingList(shown: [Waiting]) {
  <div class="stack">
    <h2>{translate("Looking for room")}</h2>
    if shown.is_empty() {
      <p class="empty">{translate("No parcel is waiting for a carrier.")}</p>
    }
    <ul class="tags">
      for entry in shown.sorted_by(it => not it.fits_my_bag) key entry.posting.id {
        <ParcelTag posting={entry.posting}>
          if entry.fits_my_bag {
            <span class="badge success">{translate("Fits your bag")}</span>
          }
        </ParcelTag>
      }
    </ul>
  </div>
}

view SpaceList(shown: [Space]) {
  <div class="stack spaces">
    <h2>{translate("Kilos to spare")}</h2>
    if shown.is_empty() {
      <p class="empty">{translate("Nobody is offering room at the moment.")}</p>
      return
    }
    <div class="card">
      <ul class="list">
        for space in shown {
          <li>
            <CompanionLine companion={space.companion}>
              <span class="row stops">
                for stop in space.stops key stop.airport {
                  <span class="badge primary">"{stop.airport.city} {kg(stop.room)}"</span>
                }
              </span>
            </CompanionLine>
          </li>
        }
      </ul>
    </div>
  </div>
}
