// The three tables on the leader's screen.
import messages { translate }
import extra/data_table { DataTable, column }
import ../../share/typed { isolated }
import ../../src/overview { Holdup, Unplaced }
import ../../src/parcels { Posting }
import ../../src/travelers { Traveler }
import ./bag_card { SpareBadge }
import ./parcel_parts { StageBadge }
import ./words { day, kg }

pub view UnplacedTable(rows: List<Unplaced>) {
  live columns = [
    column("posting.title", translate("Parcel"), cell_class: "wrap"),
    column("posting.sender", translate("Sender")),
    column("posting.going_to", translate("Going to")),
    column("posting.goods.weight", translate("Weight")),
    column("fits", translate("Bags it fits")),
    column("holdup", translate("Why it's waiting")),
    column("planned", translate("Planned carrier")),
  ]
  live table = data_table.table(rows, row => row.posting.id, @columns, default_sort: "holdup")

  <DataTable
    table={@table}
    label={translate("Unplaced parcels")}
    empty={translate("No parcel is waiting for a carrier.")}
  >
    view cell(row, field) {
      match field {
        "fits" => "{row.fits}"
        "planned" => "{isolated(row.planned else "")}"
        "holdup" => <HoldupBadge holdup={row.holdup}/>
        else => <PostingCell
          posting={row.posting}
          field={field.strip_prefix("posting.") else field}
        />
      }
    }
  </DataTable>
}

view HoldupBadge(holdup: Holdup) {
  match holdup {
    :carrier_disabled => <span class="badge danger">{translate("Its carrier is disabled")}</span>
    :nobody_going => <span class="badge danger">{translate("Nobody offers to go there")}</span>
    :no_room => <span class="badge danger">{translate("Too heavy for any bag")}</span>
    :all_declined => <span class="badge danger">{translate("Everyone with room said no")}</span>
    :room_planned => <span class="badge danger">
      {translate("Room is planned for other parcels")}
    </span>
    :nobody_asked => <span class="badge warning">{translate("Sender needs to ask")}</span>
    :awaiting_inspection => <span class="badge">{translate("Waiting for inspection")}</span>
  }
}

pub view PlacedTable(rows: List<Posting>) {
  live columns = [
    column("title", translate("Parcel"), cell_class: "wrap"),
    column("sender", translate("Sender")),
    column("going_to", translate("Going to")),
    column("goods.weight", translate("Weight")),
    column("carrier", translate("Carrier")),
  ]
  live table = data_table.table(rows, row => row.id, @columns, default_sort: "carrier")

  <DataTable
    table={@table}
    label={translate("Placed parcels")}
    empty={translate("No parcel has been accepted yet.")}
  >
    view cell(row, field) { <PostingCell posting={row} field={field}/> }
  </DataTable>
}

view PostingCell(posting: Posting, field: Str) {
  match field {
    "title" => <a class="row-link" href="/parcels/{posting.id}">{isolated(posting.title)}</a>
    "sender" => "{isolated(posting.sender)}"
    "going_to" => "{posting.going_to}"
    "goods.weight" => "{kg(posting.goods.weight)}"
    else => <StageBadge posting={posting}/>
  }
}

pub view TravelerTable(rows: List<Traveler>) {
  live columns = [
    column("name", translate("Name")),
    column("home", translate("Going to")),
    column("leaves_on", translate("Departure")),
    column("bag_weight", translate("Own bag")),
    column("carried", translate("Parcels")),
    column("spare", translate("Tightest flight")),
  ]
  live table = data_table.table(rows, row => row.id, @columns, default_sort: "spare")

  <DataTable table={@table} label={translate("Bags")}>
    view cell(row, field) {
      match field {
        "leaves_on" => "{row.leaves_on.map(day) else ""}"
        "bag_weight" => "{row.bag_weight.map(kg) else ""}"
        "carried" => "{row.carried.map(kg) else ""}"
        "spare" => if row.spare is some(spare) {
          <SpareBadge spare={spare}/>
        } else {
          <span class="badge warning">{translate("No trip yet")}</span>
        }
        else => "{isolated(@table.cell_text(row, field))}"
      }
    }
  </DataTable>
}
