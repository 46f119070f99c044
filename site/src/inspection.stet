// What a companion can do about someone else's unplaced parcel: offer, decline, or inspect and
// accept.
import calls { Seen }
import messages { translate }
import ../../share/refusals { Obstacle }
import ../../share/typed { isolated }
import ../../src/asking { Candidate }
import ../../src/carrying { Inspection }
import ../../src/parcels { Posting, Version }
import ./parcel_parts { item_line }
import ./words { kg }

table Say                 | text: Literal? {
  asks(name: Text)        | `{name} asks you to carry this`
  fits(weight: Text)      | `It fits on every flight that it would ride, with {weight} to spare.`
  offered(name: Text)     | `You have offered. Once {name} asks you, you can inspect it and accept.`
  too_heavy(weight: Text) | `You only have room for {weight} as far as there.`
  in_person(weight: Text) | `I opened it in person. Nothing else is in it, and it weighs no more than {weight}.`
}

Say is translated

pub view CarryCard(posting: Posting, me: Candidate) {
  live stance = me.standing.stance()

  <section class="card stack carry">
    <h2>
      if @stance is :asked {
        {say(:asks(isolated(posting.sender)))}
      } else {
        {translate("Could you carry this?")}
      }
    </h2>
    if me.is_planned {
      <p>{translate("A leader has planned this parcel for you.")}</p>
    }
    if me.obstacle is some(obstacle) {
      <p>{explain(obstacle)}</p>
      if obstacle is :no_trip | :not_offering { <a href="/trip">{translate("Edit my trip")}</a> }
    } else if me.stop is some(stop) {
      <p>{say(:fits(kg(stop.room - posting.goods.weight)))}</p>
      match @stance {
        // The key clears every tick if the parcel changes while it's being inspected.
        :asked => <Checklist key={posting.revision} posting={posting}/>
        :offered => <p class="alert success">{say(:offered(isolated(posting.sender)))}</p>
        :silent | :declined => <button
          class="primary"
          on.click={await Server.asking.offer(posting.id)}
        >
          {translate("Offer to carry it")}
        </button>
      }
    }
    if me.is_planned or @stance is :asked | :offered {
      <button on.click={await Server.asking.decline(posting.id)}>
        {translate("I can't take it")}
      </button>
    }
  </section>
}

// These are the server's words. A refusal can't write a weight in the reader's way, so the one that
// has a weight is also a row of Say.
fn explain(obstacle: Obstacle) -> Text {
  match obstacle {
    :too_heavy(room) => say(:too_heavy(kg(room)))
    else => translate(obstacle.refusal().message)
  }
}

view Checklist(posting: Posting) {
  var found = List<Int>()
  var is_in_person = false
  live is_done = @is_in_person and posting.goods.contents.all(item => @found.has(item.id))

  fn accept() {
    version = Version { id: posting.id, revision: posting.revision }
    inspection = Inspection { found: @found, is_in_person: @is_in_person }

    // allow(unchecked-edit): A change clears the ticks, so they've just gone through this revision.
    await Server.carrying.accept(Seen.of(version), inspection)
  }

  fn tick(id: Int, is_found: Bool) {
    @found.retain(other => other != id)
    if is_found { @found.push(id) }
  }

  <form class="checklist" data-never-store="" on.submit={await accept()}>
    <p class="muted">
      {translate(
        "You answer for everything in your bag. Open the parcel together, and tick each thing as you see it."
      )}
    </p>
    for item in posting.goods.contents {
      <label>
        <input type="checkbox" checked={@found.has(item.id)} on.change={tick(item.id, checked)}/>
        {item_line(item)}
      </label>
    }
    <label class="pledge">
      <input type="checkbox" checked={edit @is_in_person}/>
      {say(:in_person(kg(posting.goods.weight)))}
    </label>
    <button class="primary" disabled={not @is_done}>{translate("Accept this parcel")}</button>
  </form>
}
