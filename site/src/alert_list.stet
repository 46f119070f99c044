// Both kinds of alert: that an acceptance has been canceled, and that a carrier has new dates.
import locale
import messages { translate }
import ../../share/typed { isolated }
import ../../src/cancellations { CancellationAlert }
import ../../src/reschedules { RescheduleAlert }
import ./parcel_parts { contents_line }
import ./words { kg }

table Say                              | text: Literal? {
  repacked(name: Text, title: Text)    | `{name} changed “{title}”, so your acceptance is canceled. Inspect it again, or take it out of your bag.`
  taken_back(name: Text, title: Text)  | `{name} canceled your acceptance of “{title}”. Take it out of your bag, and return it to its sender.`
  given_back(name: Text, title: Text)  | `{name} canceled the acceptance of “{title}”. Collect it, and find another carrier.`
  held(weight: Text, contents: Text)   | `When it was accepted, it weighed {weight} and held {contents}.`
  sender(name: Text)                   | `Its sender is {name}.`
  rescheduled(name: Text, title: Text) | `{name}, who is carrying “{title}”, has changed their trip.`
  leaves(date: Text, hour: Text)       | `They leave on {date} at {hour}, Saudi time.`
  lands(date: Text, flight: Text)      | `Your parcel lands on {date}, on {flight}.`
}

Say is translated

pub view AlertList(cancellation_alerts: [CancellationAlert], reschedule_alerts: [RescheduleAlert]) {
  for alert in cancellation_alerts {
    <Alert
      text={cancellation_wording(alert)}
      detail={which_parcel(alert)}
      on.dismiss={await Server.cancellations.dismiss(alert.parcel_id, alert.revision)}
    />
  }
  for alert in reschedule_alerts {
    <Alert
      text={reschedule_wording(alert)}
      on.dismiss={await Server.reschedules.dismiss(alert.parcel_id, alert.number)}
    />
  }
}

view Alert(text: Str, detail: Text? = none, on.dismiss) {
  <div class="alert warning dismissible" role="status">
    <div>
      <p>{text}</p>
      if detail is some(more) { <p>{more}</p> }
    </div>
    <button class="small" on.click={await on.dismiss()}>{translate("Got it")}</button>
  </div>
}

fn cancellation_wording(alert: CancellationAlert) -> Text {
  (by, title) = (isolated(alert.by), isolated(alert.title))
  match alert.reason {
    :repacked => say(:repacked(by, title))
    :taken_back => say(:taken_back(by, title))
    :given_back => say(:given_back(by, title))
  }
}

fn which_parcel(alert: CancellationAlert) -> Text? {
  as_accepted = try alert.as_accepted
  held = say(:held(kg(as_accepted.goods.weight), contents_line(as_accepted.goods.contents)))
  if alert.reason is :given_back {
    held
  } else {
    "{held} {say(:sender(isolated(as_accepted.sender)))}"
  }
}

fn reschedule_wording(alert: RescheduleAlert) -> Text {
  schedule = alert.schedule
  [
    say(:rescheduled(isolated(alert.carrier), isolated(alert.title))),
    say(:leaves(locale.date(schedule.leaves_on), locale.time(schedule.leaves_at))),
    say(:lands(locale.date(schedule.lands_on), isolated(schedule.flight))),
  ].join(" ")
}
