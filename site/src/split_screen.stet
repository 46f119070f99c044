// The screen that splits a parcel in two.
import calls { Seen }
import editing { Draft }
import messages { translate }
import router
import widgets/toasts
import ../../share/division { Parts, Portion }
import ../../share/goods { Goods }
import ../../share/typed { isolated }
import ../../src/parcels
import ../../src/splitting { Split }
import ./form_fields { KilosField, QuantityInput }
import ./layout { Field, Shell }
import ./parcel_parts { item_line }
import ./words { kg }

table Say                        | text: Literal? {
  out_of(count: Int, name: Text) | `of {count} × {name}`
  weighs(weight: Text)           | `The whole parcel weighs {weight}.`
  accepted(name: Text)           | `{name} has accepted this parcel. Splitting it cancels that, and they will have to inspect it again.`
}

Say is translated

view SplitScreen(id: Text) at "/parcels/{id}/split" in Shell {
  // This is refused to anyone but its sender.
  live saved = await Server.parcels.details(id)
  live page = await Server.parcels.one(id)

  // These don't follow later edits, so the server can tell if the goods have changed since.
  var whole = @saved.goods
  var first_title = @saved.title
  var draft = Draft<Split>.blank().preset((edit new) => {
    new.title.set(@first_title)
    new.portion.counts.set(@whole.contents.map(_ => 0))
  })

  <title>{translate("Split this parcel")}</title>

  // What was typed isn't put back later, when the same counts could stand for other items.
  <form
    class="editor"
    data-never-store=""
    edits={edit @draft}
    key={id}
    on.submit={
      // allow(unchecked-edit): No refresh changes `whole`.
      new_id = await Server.splitting.split(id, Seen.of(@whole), form)
      toasts.show(translate("It's been split. This is the new parcel."), kind: :success)
      router.push("/parcels/{new_id}")
    }
  >
    <h1>{translate("Split this parcel")}</h1>
    if @page.posting.stage is :accepted and @page.posting.carrier is some(carrier) {
      <p class="alert warning">{say(:accepted(isolated(carrier)))}</p>
    }
    <SplitFields whole={@whole} draft={edit @draft}/>
    if parts_of(@whole, @draft.portion.value()) is some(parts) {
      <div class="columns parts">
        <Part label={translate("This parcel")} title={@saved.title} goods={parts.kept}/>
        <Part label={translate("The new parcel")} title={@draft.title.text()} goods={parts.moved}/>
      </div>
    } else {
      <p class="muted">
        {translate("Both parts will be shown here, once each has at least one item and 0.1 kg.")}
      </p>
    }
    <footer>
      <button class="primary">{translate("Split it in two")}</button>
      <button type="button" class="ghost" on.click={router.push("/parcels/{id}")}>
        {translate("Cancel")}
      </button>
    </footer>
  </form>
}

// If there are none, sending the form tells the sender why.
fn parts_of(whole: Goods, portion: Portion?) -> Parts? {
  division.divide(whole, try portion) catch _ { return none }
}

view SplitFields(whole: Goods, edit draft: Draft<Split>) {
  <div class="card stack">
    <h2>{translate("How many go into the new parcel?")}</h2>
    for i, item in whole.contents {
      <div class="count-field">
        <label>
          <QuantityInput value={edit @draft.portion.counts[i]}/>
          <span>{say(:out_of(item.quantity, isolated(item.name)))}</span>
        </label>
      </div>
    }
  </div>
  <div class="card stack">
    <h2>{translate("The new parcel")}</h2>
    <p class="muted">{say(:weighs(kg(whole.weight)))}</p>
    <div class="fields pairs">
      <KilosField
        label={translate("Weight, with its wrapping")}
        weight={edit @draft.portion.weight}
      />
      <Field label={translate("What is it?")} value={edit @draft.title} required/>
    </div>
  </div>
}

view Part(label: Str, title: Str, goods: Goods) {
  <section class="card stack parcel-label">
    <h2>{label}</h2>
    <dl><div><dt>{isolated(title)}</dt><dd>{kg(goods.weight)}</dd></div></dl>
    <ul class="list">
      for item in goods.contents { <li>{item_line(item)}</li> }
    </ul>
  </section>
}
