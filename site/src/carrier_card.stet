// Who has a parcel and when it lands, with the buttons that end their part in it.
import messages { translate }
import widgets/dialog
import ../../share/refusals { carrier_has_left }
import ../../share/typed { isolated }
import ../../src/access { Part }
import ../../src/parcels { ParcelPage }
import ./companion_line { CompanionLine }
import ./words { day }

// `hand_over_from` repeats a refusal, since a refusal can't write a date in the reader's way.
table Say                                       | text: Literal? {
  arrival(city: Text, date: Text, flight: Text) | `Lands in {city} on {date}, on {flight}`
  hand_over_from(date: Text)                    | `You can mark it as handed over from {date}, once you've landed.`
}

Say is translated

pub view CarrierCard(page: ParcelPage, on.hand_over, on.release) {
  fn confirm_handover() -> Bool {
    await dialog.confirm(
      translate("Has the parcel been handed over?"),
      detail: translate("This can't be undone."),
      accept: translate("Yes, it has"),
    )
  }

  fn confirm_release() -> Bool {
    await dialog.confirm(
      translate("Cancel this acceptance?"),
      detail: translate("The parcel goes back to its sender, and needs a carrier again."),
      accept: translate("Yes, cancel it"),
      decline: translate("Keep it"),
      is_destructive: true,
    )
  }

  carrier = page.carrier else return

  <section class="card stack carrier">
    <h2>{translate("Carrier")}</h2>
    <CompanionLine companion={carrier}>
      if page.arrival is some(stop) {
        <span>{say(:arrival(stop.airport.city, day(stop.lands_on), isolated(stop.flight)))}</span>
      }
    </CompanionLine>
    if page.actions.has(:hand_over) {
      <button class="primary" on.click={if await confirm_handover() { await on.hand_over() }}>
        {translate("Mark as handed over")}
      </button>
    } else if page.part is :carrier and page.arrival is some(stop) {
      <p class="muted">{say(:hand_over_from(day(stop.lands_on)))}</p>
    }
    if page.actions.has(:release) {
      <button on.click={if await confirm_release() { await on.release() }}>
        {release_label(page.part)}
      </button>
    } else if page.part is :sender and page.posting.stage is :on_its_way {
      <p class="muted">{translate(carrier_has_left)}</p>
    }
  </section>
}

fn release_label(part: Part) -> Text {
  match part {
    :carrier => translate("Give it back")
    :sender => translate("Take it back")
    else => translate("Cancel the acceptance")
  }
}
