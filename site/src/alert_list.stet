// News that an acceptance has been canceled.
import messages { translate }
import ../../src/alerts { Alert }

table Say                             | text: Literal? {
  repacked(name: Text, title: Text)   | `{name} changed “{title}”, so your acceptance is canceled. Inspect it again, or take it out of your bag.`
  taken_back(name: Text, title: Text) | `{name} canceled your acceptance of “{title}”. Take it out of your bag, and return it to its sender.`
  given_back(name: Text, title: Text) | `{name} canceled the acceptance of “{title}”. Collect it, and find another carrier.`
}

Say is translated

pub view AlertList(news: [Alert]) {
  for alert in news {
    <div class="alert warning news" role="status">
      <p>{wording(alert)}</p>
      <button class="small" on.click={await Server.alerts.dismiss(alert.parcel_id, alert.revision)}>
        {translate("Got it")}
      </button>
    </div>
  }
}

fn wording(alert: Alert) -> Text {
  match alert.reason {
    :repacked => say(:repacked(alert.by, alert.title))
    :taken_back => say(:taken_back(alert.by, alert.title))
    :given_back => say(:given_back(alert.by, alert.title))
  }
}
