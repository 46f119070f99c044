// The screens that post a parcel and edit one.
import editing { Draft }
import icons { Icon }
import messages { translate }
import router
import ../../share/airports { Airport }
import ../../share/goods { max_items }
import ../../share/typed { isolated }
import ../../src/parcels { Details }
import ./form_fields { AirportField, ParcelKilosField, QuantityInput }
import ./layout { Field, Shell }
import ./parcel_parts { BannedWarning }

table Say               | text: Literal? {
  item(number: Int)     | `Item {number}`
  quantity(number: Int) | `How many of item {number}`
  remove(number: Int)   | `Remove item {number}`
  accepted(name: Text)  | `{name} has accepted this parcel. Changing its weight, contents or destination cancels that, and they will have to inspect it again.`
}

Say is translated

const destinations: List<Airport> = Airport.all.filter(it => it.takes_parcels())

view PostScreen() at "/post" in Shell {
  var draft = Draft<Details>.blank().preset((edit new) => new.goods.contents.add().id.set(0))

  <title>{translate("Post a parcel")}</title>
  <form
    class="editor"
    edits={edit @draft}
    key={1}
    on.submit={
      id = await Server.parcels.post(form)
      router.push("/parcels/{id}")
    }
  >
    <h1>{translate("Post a parcel")}</h1>
    <ParcelFields draft={edit @draft}/>
    <footer>
      <button class="primary">{translate("Post and find a carrier")}</button>
      <button type="button" class="ghost" on.click={router.push("/")}>{translate("Cancel")}</button>
    </footer>
  </form>
}

view EditScreen(id: Text) at "/parcels/{id}/edit" in Shell {
  live saved = await Server.parcels.details(id)
  live page = await Server.parcels.one(id)
  var draft = Draft.of(@saved)

  <title>{translate("Edit parcel")}</title>
  <form
    class="editor"
    edits={edit @draft}
    key={id}
    on.submit={
      await Server.parcels.update(id, form)
      router.push("/parcels/{id}")
    }
  >
    <h1>{translate("Edit parcel")}</h1>
    if @page.posting.stage is :accepted and @page.posting.carrier is some(carrier) {
      <p class="alert warning">{say(:accepted(isolated(carrier)))}</p>
    }
    <ParcelFields draft={edit @draft}/>
    <footer>
      <button class="primary">{translate("Save")}</button>
      <button type="button" class="ghost" on.click={router.push("/parcels/{id}")}>
        {translate("Cancel")}
      </button>
    </footer>
  </form>
}

view ParcelFields(edit draft: Draft<Details>) {
  <div class="card stack">
    <Field
      label={translate("What is it?")}
      placeholder={translate("Dates for the neighbors")}
      value={edit @draft.title}
      required
    />
    <div class="fields pairs">
      <ParcelKilosField
        label={translate("Weight, with its wrapping")}
        weight={edit @draft.goods.weight}
      />
      <AirportField
        label={translate("Going to")}
        airport={edit @draft.goods.destination}
        choices={destinations}
      />
    </div>
  </div>
  <div class="card stack">
    <h2>{translate("Everything in it")}</h2>
    <p class="muted">
      {translate(
        "Your carrier will open the parcel and check it against this list, so leave nothing out."
      )}
    </p>
    for i, _item in @draft.goods.contents {
      <div class="item-fields">
        <div>
          <QuantityInput
            aria-label={say(:quantity(i + 1))}
            value={edit @draft.goods.contents[i].quantity}
          />
        </div>
        <div>
          <input
            aria-label={say(:item(i + 1))}
            placeholder={translate("Box of Ajwa dates")}
            value={edit @draft.goods.contents[i].name}
            required
          />
        </div>
        <button
          type="button"
          class="ghost icon"
          aria-label={say(:remove(i + 1))}
          disabled={@draft.goods.contents.size == 1}
          on.click={_ = @draft.goods.contents.remove(i)}
        >
          <Icon name={icons.x}/>
        </button>
      </div>
    }
    if @draft.goods.contents.size < max_items {
      <button type="button" on.click={@draft.goods.contents.add().id.set(Random.below(1 << 50))}>
        <Icon name={icons.plus}/>{translate("Add an item")}
      </button>
    }
    <BannedWarning names={@draft.goods.contents.map(item => Text(item.name.text()))}/>
  </div>
  <div class="card stack">
    <h2>{translate("Who meets it at the airport")}</h2>
    <p class="muted">
      {translate("Leave this blank if you'll be there yourself. Only your carrier will see it.")}
    </p>
    <div class="fields pairs">
      <Field label={translate("Their name")} autocomplete="off" value={edit @draft.pickup.name}/>
      <Field
        label={translate("Their phone")}
        type="tel"
        autocomplete="off"
        value={edit @draft.pickup.phone}
      />
    </div>
  </div>
}
