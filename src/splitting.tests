import calls { ExportCall }
import tasks
import test_tabs { BrowserTab, css }
import server/scenarios { kill, start, stored_rows, wait }
import ../share/division { Count }
import ../share/goods { Item }
import ../share/kilos { Kilos }
import ./asking
import ./main { play, wait_until }
import ./overview
import ./parcel { Pickup }
import ./parcels
import ./scene_helpers {
  Group, Member, group_with_heavy_gifts, group_with_plan, group_with_two_accepted, umar,
}

with scenarios

const whole_gifts = "Gifts, 12.0 kg: 6 Box of dates, 2 Prayer mat, 1 Kettle"
const lighter_gifts = "Gifts, 8.0 kg: 4 Box of dates, 2 Prayer mat"
const kitchen = "Kitchen, 4.0 kg: 2 Box of dates, 1 Kettle"

const has_changed = "This parcel has changed since you opened the form. Cancel, and open it again."
const too_many = "You'd have over 20 parcels waiting. Place or withdraw some first."

fn the_split(siti: Member, gifts: Str) -> ExportCall<Text> {
  siti.splitting_off(gifts, "Kitchen", 4, [2, 0, 1])
}

// Oldest first.
fn parcels_of(sender: Member) -> List<Text> {
  sender.send(Server.parcels.mine()).reversed().map(it => {
    items = it.goods.contents.map(item => "{item.quantity} {item.name}")
    "{it.title}, {it.goods.weight} kg: {items.join(", ")}"
  })
}

fn pickup_of(reader: Member, id: Str) -> Pickup? { reader.send(Server.parcels.one(id)).pickup }

test "a parcel that fits no bag goes home in two" {
  play(() => {
    Group { hasan, siti, agus, dewi, .. } = group_with_heavy_gifts()
    gifts = siti.parcel("Gifts")
    expect hasan.send(Server.overview.placement()).unplaced.map(it => it.fits) == [0]

    new_id = siti.send(the_split(siti, gifts))
    expect parcels_of(siti) == [lighter_gifts, kitchen]
    for id in [gifts, new_id] {
      expect siti.posting(id).goods.destination is :cgk and pickup_of(siti, id) == umar
      expect pickup_of(hasan, id) is none
    }

    hasan.fill_plan()
    unplaced = hasan.send(Server.overview.placement()).unplaced
    expect unplaced.sum(it => it.posting.goods.weight) == 12
    expect unplaced.map(it => "{it.posting.title} {it.planned else ""}")
      == ["Gifts Dewi", "Kitchen Agus"]

    for (id, carrier) in [(gifts, dewi), (new_id, agus)] {
      siti.ask(id, carrier)
      carrier.accept(id)
      expect siti.posting(id).stage is :accepted and pickup_of(carrier, id) == umar
    }
  })
}

test "after a split, they're two ordinary parcels" {
  play(() => {
    Group { siti, .. } = group_with_heavy_gifts()
    gifts = siti.parcel("Gifts")
    new_id = siti.send(the_split(siti, gifts))
    siti.edit_parcel(new_id, it => it.pickup.name = "Ali")
    expect pickup_of(siti, gifts) == umar
    siti.withdraw(gifts)
    expect parcels_of(siti) == [kitchen] and pickup_of(siti, new_id)?.name == "Ali"
  })
}

test "each part needs an item and 0.1 kg, and no more can move than there is" {
  play(() => {
    Group { siti, .. } = group_with_heavy_gifts()
    gifts = siti.parcel("Gifts")
    tries: List<(Kilos, List<Count>, Text)> = [
      (12, [2, 0, 1], "Leave at least 0.1 kg in this parcel."),
      (0, [2, 0, 1], "Move at least 0.1 kg into the new parcel."),
      (4, [0, 0, 0], "Move at least one item into the new parcel."),
      (4, [6, 2, 1], "Leave at least one item in this parcel."),
      (4, [7, 0, 1], "This parcel only has 6 × Box of dates."),
    ]

    for (weight, counts, reason) in tries {
      expect siti.send(siti.splitting_off(gifts, "Kitchen", weight, counts)) fails e
        and e.message == reason
      expect parcels_of(siti) == [whole_gifts] and siti.posting(gifts).revision == 1
    }

    _ = siti.send(siti.splitting_off(gifts, "Kitchen", 11.9, [5, 2, 1]))
    expect parcels_of(siti) == [
      "Gifts, 0.1 kg: 1 Box of dates",
      "Kitchen, 11.9 kg: 5 Box of dates, 2 Prayer mat, 1 Kettle",
    ]
  })
}

test "the server refuses a split by anyone but the sender" {
  play(() => {
    Group { hasan, siti, dewi, .. } = group_with_heavy_gifts()
    gifts = siti.parcel("Gifts")
    for other in [hasan, dewi] {
      expect other.send(the_split(siti, gifts)) fails e
        and e.message == "Only the parcel's sender can do that."
    }

    expect parcels_of(siti) == [whole_gifts] and stored_rows("parcels").size == 1
  })
}

test "a split can make a twentieth unplaced parcel, and no more" {
  play(() => {
    Group { siti, .. } = group_with_heavy_gifts()
    gifts = siti.parcel("Gifts")
    for _ in 0..18 { _ = siti.post_gifts("Dates", 2, :cgk) }
    _ = siti.send(the_split(siti, gifts))
    before = parcels_of(siti)
    expect siti.send(siti.splitting_off(gifts, "Mat", 1, [0, 1])) fails e and e.message == too_many
    expect before.size == 20 and parcels_of(siti) == before
  })
}

test "both parts of an accepted parcel count toward the twenty" {
  play(() => {
    Group { siti, budi, .. } = group_with_two_accepted()
    dates = siti.parcel("Dates")
    waiting = List.filled_by(19, _ => siti.post_gifts("Caps", 2, :cgk))
    call = siti.splitting_off(dates, "Mat", 1, [0, 1])
    expect siti.send(call) fails e and e.message == too_many
    expect siti.posting(dates).stage is :accepted and budi.cancellation_reasons().is_empty()
    siti.withdraw(waiting[0])
    _ = siti.send(call)
    expect siti.send(Server.parcels.mine()).count(it => it.stage is :unplaced) == 20
  })
}

test "a split is refused once the weight, contents or destination has changed" {
  play(() => {
    Group { siti, .. } = group_with_heavy_gifts()
    gifts = siti.parcel("Gifts")
    late = the_split(siti, gifts)
    siti.edit_parcel(gifts, it => match each(0..4) {
      0 => it.goods.weight = 11
      1 => it.goods.contents[1].quantity = 3
      2 => it.goods.contents.swap(0, 1)
      else => it.goods.destination = :sub
    })

    before = parcels_of(siti)
    expect siti.send(late) fails e and e.message == has_changed
    expect parcels_of(siti) == before
  })
}

test "a new title or someone else to meet it doesn't stop a split, and isn't undone" {
  play(() => {
    Group { siti, .. } = group_with_heavy_gifts()
    gifts = siti.parcel("Gifts")
    late = the_split(siti, gifts)
    siti.edit_parcel(gifts, it => {
      it.title = "Presents"
      it.pickup.name = "Ali"
    })

    new_id = siti.send(late)
    expect siti.posting(gifts).title == "Presents"
    expect pickup_of(siti, new_id)?.name == "Ali"
  })
}

test "of the same split from three tabs at once, one happens, and it outlasts a crash" {
  play(() => {
    Group { siti, .. } = group_with_heavy_gifts()
    gifts = siti.parcel("Gifts")
    call = the_split(siti, gifts)
    refusals = tasks.map([1, 2, 3], _ => {
      _ = siti.send(call) catch e { return e.message }
      ""
    })

    expect refusals.sorted() == ["", has_changed, has_changed]
    kill()
    start([])
    expect parcels_of(siti) == [lighter_gifts, kitchen]
  })
}

// ## What was arranged for the original

test "a split keeps the requests, and clears every offer, every no and the planned carrier" {
  play(() => {
    Group { hasan, siti, budi, agus, dewi, .. } = group_with_plan()
    dates = siti.parcel("Dates")
    siti.ask(dates, agus)
    budi.offer(dates)
    dewi.decline(dates)
    new_id = siti.send(siti.splitting_off(dates, "Mat", 1, [0, 1]))
    expect siti.send(Server.asking.candidates(dates))
        .map(it => (it.standing.is_asked, it.standing.answer))
      == [(true, none), (false, none), (false, none)]
    expect siti.send(Server.asking.candidates(new_id))
        .map(it => (it.standing.is_asked, it.standing.answer))
      == [(false, none), (false, none), (false, none)]
    expect hasan.plan() == "Carpet Budi, Mats Dewi, Toys Budi"
  })
}

test "a split cancels an acceptance, even one since the form was opened, and the carrier is told" {
  play(() => {
    Group { siti, agus, .. } = group_with_heavy_gifts()
    id = siti.post_gifts("Dates", 5, :cgk)
    call = siti.splitting_off(id, "Mat", 1, [0, 1])
    siti.place(id, agus)
    new_id = siti.send(call)
    expect [id, new_id].all(it => siti.posting(it).stage is :unplaced)
    expect agus.cancellation_reasons() == [:repacked] and agus.room_to(:cgk) == 5
    expect pickup_of(agus, id) is none and pickup_of(agus, new_id) is none

    agus.accept(id)
    expect agus.room_to(:cgk) == 1
  })
}

test "an inspection from before a split doesn't count" {
  play(() => {
    Group { siti, agus, .. } = group_with_heavy_gifts()
    id = siti.post_gifts("Dates", 5, :cgk)
    siti.ask(id, agus)
    late = agus.accepting(id)
    _ = siti.send(siti.splitting_off(id, "Mat", 1, [0, 1]))
    expect agus.send(late) fails e and e.code == "changed_elsewhere"
  })
}

test "a parcel isn't split by its carrier, once they've left, or once it's handed over" {
  play(() => {
    Group { siti, budi, .. } = group_with_two_accepted()
    dates = siti.parcel("Dates")
    call = siti.splitting_off(dates, "Mat", 1, [0, 1])
    expect budi.send(call) fails e and e.message == "Only the parcel's sender can do that."
    wait_until(10, "14:00")
    expect siti.send(call) fails e
      and e.message == "This parcel is on its way, so it can't be repacked."
    wait_until(10, "18:00")
    budi.hand_over(dates)
    expect siti.send(call) fails e and e.message == "This parcel has already been handed over."
  })
}

// ## Through the page

fn open_form(siti: Member, gifts: Str) -> BrowserTab {
  tab = siti.open_tab("/parcels/{gifts}")
  tab.click("Split this parcel")
  tab
}

fn enter_the_split(tab: BrowserTab) {
  tab.type("of 6 × Box of dates", "2")
  tab.type("of 1 × Kettle", "1")
  tab.type("Weight, with its wrapping", "4")
  tab.type("What is it?", "Kitchen")
}

// The title, the weight and the items that are shown for the first part or the second.
fn part(tab: BrowserTab, number: Int) -> List<Text> {
  tab.texts(css(".parts > :nth-child({number}) :is(dt, dd, li)"))
}

test "the sender sees both parts before she confirms" with test_tabs {
  play(() => {
    Group { hasan, siti, .. } = group_with_heavy_gifts()
    gifts = siti.parcel("Gifts")
    tab = open_form(siti, gifts)
    expect tab.value("What is it?") == "Gifts" and tab.count(css(".parts")) == 0
    expect tab.is_visible("The whole parcel weighs 12 kg.")
    enter_the_split(tab)
    expect part(tab, 1) == ["Gifts", "8 kg", "4 × Box of dates", "2 × Prayer mat"]
    expect part(tab, 2) == ["Kitchen", "4 kg", "2 × Box of dates", "1 × Kettle"]
    expect parcels_of(siti) == [whole_gifts]

    tab.click("Split it in two")
    expect parcels_of(siti) == [lighter_gifts, kitchen]
    expect tab.texts(css("h1")) == ["Kitchen"] and tab.has_text(css(".pickup"), "Umar")
    expect hasan.open_tab("/overview").texts(css("main > .stats dd"))[..2] == ["12 kg", "2 parcels"]
  })
}

test "the form gives each refusal's reason, and keeps what was typed" with test_tabs {
  play(() => {
    Group { siti, .. } = group_with_heavy_gifts()
    gifts = siti.parcel("Gifts")
    tab = open_form(siti, gifts)
    for (weight, boxes, mats, kettles, where_shown, reason) in [
      ("12", "2", "0", "1", ".fields", "Leave at least 0.1 kg in this parcel."),
      ("0", "2", "0", "1", ".fields", "Move at least 0.1 kg into the new parcel."),
      ("4", "0", "0", "0", "form", "Move at least one item into the new parcel."),
      ("4", "6", "2", "1", "form", "Leave at least one item in this parcel."),
      ("4", "7", "0", "1", ".count-field", "This parcel only has 6 × Box of dates."),
      ("4", "-1", "0", "1", ".count-field", "Enter 0 or more."),
    ] {
      tab.type("of 6 × Box of dates", boxes)
      tab.type("of 2 × Prayer mat", mats)
      tab.type("of 1 × Kettle", kettles)
      tab.type("Weight, with its wrapping", weight)
      tab.click("Split it in two")
      expect tab.texts(css("{where_shown} :is(.field-error, .form-error)")) == [reason]
      expect tab.value("of 6 × Box of dates") == boxes and tab.count(css(".parts")) == 0
    }

    expect parcels_of(siti) == [whole_gifts]
  })
}

test "nobody but the sender is offered a split, or gets the form" with test_tabs {
  play(() => {
    Group { hasan, siti, dewi, .. } = group_with_heavy_gifts()
    gifts = siti.parcel("Gifts")
    for other in [hasan, dewi] {
      tab = other.open_tab("/parcels/{gifts}")
      expect tab.texts(css("h1")) == ["Gifts"] and not tab.is_visible("Split this parcel")
      tab.visit("/parcels/{gifts}/split")
      expect tab.texts(css("h1")) == ["Only the parcel's sender can do that."]
    }
  })
}

test "a form from before an edit is refused, and a split that's sent again happens once"
    with test_tabs {
  play(() => {
    Group { siti, .. } = group_with_heavy_gifts()
    gifts = siti.parcel("Gifts")
    tab = open_form(siti, gifts)
    other = siti.open_tab("/parcels/{gifts}/edit")
    other.type("Weight, with its wrapping", "11")
    other.click("Save")

    // By now the first tab has heard of the edit, and a second press does no better.
    wait(5s)
    enter_the_split(tab)
    for _ in 0..2 {
      tab.click("Split it in two")
      expect tab.is_visible(has_changed) and parcels_of(siti).size == 1
    }

    tab.click("Cancel")
    tab.click("Split this parcel")
    expect tab.value("of 6 × Box of dates") == "0"
    enter_the_split(tab)
    tab.set_network(:lost_reply(1))
    tab.click("Split it in two")
    wait(20s)
    expect parcels_of(siti) == ["Gifts, 7.0 kg: 4 Box of dates, 2 Prayer mat", kitchen]
    expect tab.texts(css("h1")) == ["Kitchen"]
  })
}

test "the title can stay, and only the original keeps its request" with test_tabs {
  play(() => {
    Group { siti, agus, .. } = group_with_heavy_gifts()
    goods = Goods {
      weight: 4,
      destination: :cgk,
      contents: [Item { id: 0, quantity: 8, name: "Book" }],
    }

    books = siti.post("Books", goods)
    siti.ask(books, agus)
    tab = siti.open_tab("/parcels/{books}/split")
    tab.type("of 8 × Book", "2")
    tab.type("Weight, with its wrapping", "1")
    tab.click("Split it in two")
    expect parcels_of(siti)[1..] == ["Books, 3.0 kg: 6 Book", "Books, 1.0 kg: 2 Book"]

    checklist = agus.open_tab("/parcels/{books}")
    checklist.click("6 × Book")
    checklist.click(css(".pledge input"))
    checklist.click("Accept this parcel")
    expect siti.posting(books).stage is :accepted

    new_id = siti.send(Server.parcels.mine())[0].id
    expect agus.accept(new_id) fails e and e.message.contains("isn't asking you")
    tab.click("Ask Agus")
    agus.accept(new_id)
  })
}

test "a sender is warned that a split cancels an acceptance, and has none after takeoff"
    with test_tabs {
  play(() => {
    Group { siti, .. } = group_with_two_accepted()
    dates = siti.parcel("Dates")
    tab = siti.open_tab("/parcels/{dates}")
    tab.click("Split this parcel")
    expect tab.has_text(css(".alert"), "Budi has accepted this parcel. Splitting it cancels that")
    tab.close()

    wait_until(10, "14:00")
    later = siti.open_tab("/parcels/{dates}")
    expect later.is_visible("Edit parcel") and not later.is_visible("Split this parcel")
  })
}

// The build doesn't look for this sentence in the catalog.
test "a form that's out of date is refused in Indonesian too" with test_tabs {
  play(() => {
    Group { siti, .. } = group_with_heavy_gifts()
    gifts = siti.parcel("Gifts")
    tab = open_form(siti, gifts)
    enter_the_split(tab)
    siti.edit_parcel(gifts, it => it.goods.weight = 11)
    tab.click("Indonesia")
    tab.click("Bagi menjadi dua")
    expect tab.has_text(css("form"), "Titipan ini berubah sejak Anda membuka formulir.")
  })
}
