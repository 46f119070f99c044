// Runs the same steps on the server and on a plain model of NOTES.md, and compares what everyone
// sees after each. The model calls none of the server's code.
import random
import time
import server/scenarios { wait }
import ../share/airports { Airport }
import ../share/division { Count }
import ../share/kilos { Kilos }
import ../share/standing { Answer }
import ../share/trip { Trip }
import ./asking
import ./cancellations { CancellationAlert, Reason }
import ./main { play }
import ./my_plan
import ./overview
import ./parcel { Stage }
import ./planning
import ./reschedules
import ./samples { june, to_jakarta, to_makassar }
import ./scene_helpers { Member, invited, session_for }

with scenarios

// Hasan is the leader.
type Person = siti | budi | dewi | hasan

type Deed =
  | post
  | rename
  | repack
  | split
  | withdraw
  | ask
  | stop_asking
  | offer
  | decline
  | accept
  | release
  | hand_over
  | reroute
  | dismiss
  | sleep
  | fill
  | choose
  | take_out
  | clear

type Choice = Int where 0 <= it < 12

// `other` is whom a sender asks, or a leader chooses. `choice` picks a weight and an airport. A new
// itinerary has no parcel or companion, so it uses those two fields to pick its date and its route.
// In a split, `choice` and `other` pick what moves.
data Step { by: Person, deed: Deed, parcel: Choice, other: Person, choice: Choice }

// Weights are whole kilos, and days count from the scene's first. The limit is 30 kg to Jakarta,
// and then 20 kg to Makassar, which is `layover` days later.
data Itinerary { bag: Int, is_to_makassar: Bool, day: Int, layover: Int = 0 }
data Load { weight: Int, is_to_makassar: Bool }

data Gift {
  id: Text,
  sender: Person,
  title: Text = "Dates",
  load: Load,
  quantities: List<Int> = [3, 1],
  carrier: Person? = none,
  planned: Person? = none,
  is_delivered: Bool = false,
  is_rescheduled: Bool = false,
  asked: Set<Person> = Set(),
  answers: Map<Person, Answer> = Map(),
}

// What's shown beside a match. A request is shown in place of an answer.
type Badge = asked | offered | plain | said_no

fn badge_for(is_asked: Bool, answer: Answer?) -> Badge {
  match answer {
    _ if is_asked => :asked
    some(:offered) => :offered
    some(:declined) => :said_no
    none => :plain
  }
}

fn Gift.badge(self, person: Person) -> Badge { badge_for(@asked.has(person), @answers.get(person)) }

// An alert about a cancellation. Its weight is in tenths.
data Notice { reason: Reason, weight: Int, quantities: List<Int>, sender: Person? }

data Model {
  itineraries: Map<Person, Itinerary> = Map(),
  gifts: List<Gift> = [],
  alerts: Map<(Person, Text), Notice> = Map(),
  today: Int = 0,
  by_id: List<Person>,
  pushed_out: Int = 0,  // How many parcels have left the plan for lack of room.
}

fn Step.load(self) -> Load {
  Load { weight: 1 + @choice / 2, is_to_makassar: @choice % 2 == 0 }
}

// The kilos that a split moves, and how many of each of the gift's items.
fn Step.portion(self, gift: Gift) -> (Int, List<Count>) {
  counts: List<Count> = [@choice / 4, Int(@other) % 3]
  (@choice % 4, counts[..gift.quantities.size])
}

fn Model.new_itinerary(self, step: Step) -> Itinerary {
  days = [@itinerary_of(step.by).day, @today - 1, @today, @today + 2]
  Itinerary {
    bag: 10 + step.choice,
    is_to_makassar: step.other != :hasan,
    day: days[step.parcel % 4],
    layover: step.parcel / 4 + if step.choice == 11 { 28 } else { 0 },
  }
}

fn Itinerary.landing(self, load: Load) -> Int {
  @day + 1 + if load.is_to_makassar { @layover } else { 0 }
}

fn Itinerary.last_landing(self) -> Int {
  @landing(Load { weight: 0, is_to_makassar: @is_to_makassar })
}

fn Model.itinerary_of(self, person: Person) -> Itinerary { @itineraries.get(person) else never }

// Steps are taken in the morning, and flights leave in the afternoon.
fn Model.has_left(self, person: Person) -> Bool { @itinerary_of(person).day < @today }

fn Model.stage_of(self, gift: Gift) -> Stage {
  carrier = gift.carrier else return :unplaced
  if gift.is_delivered {
    :handed_over
  } else if @has_left(carrier) {
    :on_its_way
  } else {
    :accepted
  }
}

fn Model.loads_of(self, person: Person) -> List<Load> {
  @gifts.filter(it => it.carrier == person and not it.is_delivered).map(it => it.load)
}

// This is negative if the bag is over a limit on the way, or doesn't go that far.
fn room(itinerary: Itinerary, loads: [Load], is_to_makassar: Bool) -> Int {
  to_jakarta = 30 - itinerary.bag - loads.sum(it => it.weight)
  if not is_to_makassar { return to_jakarta }
  if not itinerary.is_to_makassar { return -1 }
  min(to_jakarta, 20 - itinerary.bag - loads.filter(it => it.is_to_makassar).sum(it => it.weight))
}

fn Model.room_for(self, person: Person, gift: Gift) -> Int {
  room(@itinerary_of(person), @loads_of(person), gift.load.is_to_makassar)
}

fn Model.fits(self, person: Person, gift: Gift) -> Bool {
  person != gift.sender and not @has_left(person) and gift.load.weight <= @room_for(person, gift)
}

// The room after their accepted and their other planned parcels.
fn Model.room_left(self, person: Person, gift: Gift) -> Int {
  others = @gifts.filter(it => it.planned == person and it.id != gift.id).map(it => it.load)
  room(@itinerary_of(person), @loads_of(person) + others, gift.load.is_to_makassar)
}

fn Model.is_crowded_out(self, person: Person, gift: Gift) -> Bool {
  @fits(person, gift) and gift.load.weight > @room_left(person, gift)
}

fn Model.is_willing(self, person: Person, gift: Gift) -> Bool {
  @fits(person, gift) and gift.answers.get(person) is not some(:declined)
}

fn Model.could_be_planned(self, person: Person, gift: Gift) -> Bool {
  @is_willing(person, gift) and not @is_crowded_out(person, gift)
}

// The gifts' positions. Of two that weigh the same, the older comes first.
fn Model.heaviest_first(self) -> List<Int> {
  List.filled_by(@gifts.size, at => at).sorted_by(at => (-@gifts[at].load.weight, at))
}

fn Model.fill(edit self) {
  for is_first_time in [true, false] {
    for at in @heaviest_first() {
      gift = copy @gifts[at]
      if gift.carrier is not none or gift.planned is not none { continue }
      able = @by_id
        .filter(it => @could_be_planned(it, gift))
        .filter(it => not is_first_time or gift.badge(it) is :asked | :offered)
      @gifts[at].planned = copy able.sorted_by(it => @room_left(it, gift)).first()
    }
  }
}

// After any step, this goes through the plan heaviest first, and keeps what can still be in it.
fn Model.prune(edit self) {
  was = @gifts.map(it => it.planned)
  for edit gift in @gifts { gift.planned = none }
  for at in @heaviest_first() {
    person = was[at] else continue
    gift = copy @gifts[at]
    if gift.carrier is not none { continue }
    if @could_be_planned(person, gift) { @gifts[at].planned = person }
    if @is_crowded_out(person, gift) { @pushed_out += 1 }
  }
}

fn Model.matches(self, gift: Gift) -> List<Person> {
  var found = List<Person>()
  for badge in Badge.all {
    alike = Person.all.filter(it => gift.badge(it) == badge)
    shown = alike.filter(it => badge is :asked or @fits(it, gift))
    found += shown.sorted_by(it => max(@room_for(it, gift), 0))
  }

  first = found.filter(it => it == gift.planned)
  last = found.filter(it => gift.badge(it) is :said_no)
  low = found.filter(it => {
    @is_crowded_out(it, gift) and gift.badge(it) is :offered | :plain
  })

  first + found.filter(it => not (first + low + last).has(it)) + low + last
}

fn Model.allows(self, step: Step, gift: Gift) -> Bool {
  (is_sender, is_carrier, stage) =
    (step.by == gift.sender, gift.carrier == step.by, @stage_of(gift))
  match step.deed {
    :post | :dismiss | :sleep => true
    :fill | :take_out | :clear => step.by is :hasan
    :choose => step.by is :hasan and stage is :unplaced and @could_be_planned(step.other, gift)
    :rename => is_sender and stage != :handed_over
    :repack if step.load() == gift.load => is_sender and stage != :handed_over
    :repack => is_sender and stage is :unplaced | :accepted
    :split => {
      (weight, counts) = step.portion(gift)
      is_sender
        and stage is :unplaced | :accepted
        and 0 < weight < gift.load.weight
        and 0 < counts.sum() < gift.quantities.sum()
        and every i in 0..counts.size { counts[i] <= gift.quantities[i] }
    }
    :withdraw | :stop_asking => is_sender and stage is :unplaced
    :ask => is_sender and stage is :unplaced and @fits(step.other, gift)
    :offer => stage is :unplaced and @fits(step.by, gift)
    :decline => stage is :unplaced and not is_sender
    :accept => stage is :unplaced and @fits(step.by, gift) and gift.asked.has(step.by)
    :release if is_carrier or step.by is :hasan => stage is :accepted | :on_its_way
    :release => is_sender and stage is :accepted
    :hand_over =>
      is_carrier and stage is :on_its_way and @itinerary_of(step.by).landing(gift.load) <= @today
    :reroute => {
      (itinerary, loads) = (@new_itinerary(step), @loads_of(step.by))
      (itinerary.day >= @today or itinerary.day == @itinerary_of(step.by).day)
        and itinerary.last_landing() <= itinerary.day + 30
        and loads.all(it => room(itinerary, loads, it.is_to_makassar) >= 0)
    }
  }
}

// Takes a step that's allowed. `id` is the one that the server gave a new parcel.
fn Model.apply(edit self, step: Step, at: Int, id: Str) {
  match step.deed {
    :post => @gifts.push(Gift { id, sender: step.by, load: step.load() })
    :rename => @gifts[at].title = "Gift {step.choice}"
    :repack => if step.load() != @gifts[at].load { @repack(at, step.load()) }
    :split => {
      gift = copy @gifts[at]
      (weight, counts) = step.portion(gift)
      left = List.filled_by(counts.size, i => gift.quantities[i] - counts[i])
      @repack(at, Load { ..gift.load, weight: gift.load.weight - weight })
      @gifts[at].quantities = left.filter(it => it > 0)
      @gifts.push(Gift {
        id,
        sender: gift.sender,
        title: "Part",
        load: Load { ..gift.load, weight },
        quantities: counts.filter(it => it > 0),
      })
    }
    :withdraw => @gifts.remove(at)
    :ask => _ = @gifts[at].asked.add(step.other)
    :stop_asking => _ = @gifts[at].asked.swap_remove(step.other)
    :offer => @gifts[at].answers[step.by] = :offered
    :decline => {
      @gifts[at].answers[step.by] = :declined
      @gifts[at].asked.swap_remove(step.by)
    }
    :accept => {
      @gifts[at].answers.swap_remove(step.by)
      @gifts[at].carrier = step.by
      for person in [step.by, @gifts[at].sender] { @alerts.swap_remove((person, @gifts[at].id)) }
    }
    :release => {
      carrier = @gifts[at].carrier else never
      @gifts[at].asked.swap_remove(carrier)
      if carrier == step.by { @gifts[at].answers[carrier] = :declined }
      @cancel(at, step.by, :taken_back)
    }
    :hand_over => {
      @gifts[at].is_delivered = true
      @gifts[at].is_rescheduled = false
    }
    :reroute => {
      (was, itinerary) = (@itinerary_of(step.by), @new_itinerary(step))
      for edit gift in @gifts {
        is_moved =
          itinerary.day != was.day or itinerary.landing(gift.load) != was.landing(gift.load)
        if gift.carrier == step.by and not gift.is_delivered and is_moved {
          gift.is_rescheduled = true
        }
      }

      @itineraries[step.by] = itinerary
    }
    :dismiss => if step.by == @gifts[at].sender { @gifts[at].is_rescheduled = false }
    :sleep => @today += 1
    :fill => @fill()
    :choose => @gifts[at].planned = step.other
    :take_out => @gifts[at].planned = none
    :clear => for edit gift in @gifts { gift.planned = none }
  }

  @prune()
}

fn Model.repack(edit self, at: Int, load: Load) {
  @cancel(at, @gifts[at].sender, :repacked)
  @gifts[at].load = load
  @gifts[at].planned = none
  @gifts[at].answers = Map()
}

fn Model.cancel(edit self, at: Int, by: Person, to_carrier: Reason) {
  carrier = @gifts[at].carrier.take() else return
  @gifts[at].is_rescheduled = false
  gift = @gifts[at]
  notice = Notice {
    reason: to_carrier,
    weight: gift.load.weight * 10,
    quantities: gift.quantities,
    sender: gift.sender,
  }

  if by != carrier { @alerts[(carrier, gift.id)] = notice }
  if by != gift.sender {
    @alerts[(gift.sender, gift.id)] = Notice { ..notice, reason: :given_back }
  }
}

// ## The server's side

// They're in the order of Person's cases.
data Crowd { members: List<Member> }

fn Crowd.member(self, person: Person) -> Member { @members[Int(person)] }

fn kilos(whole: Int) -> Kilos { Kilos.units(whole * 10) }

fn Load.airport(self) -> Airport {
  if @is_to_makassar { :upg } else { :cgk }
}

fn Itinerary.trip(self) -> Trip {
  var entered = if @is_to_makassar { to_makassar(kilos(@bag)) } else { to_jakarta(kilos(@bag)) }

  entered.leaves_on = june(9).plus_days(@day) else never
  for edit leg in entered.flights {
    leg.lands_on =
      june(9).plus_days(@day + 1 + if leg.to is :upg { @layover } else { 0 }) else never
  }

  entered
}

// Returns the id of the parcel that the step was about, or of the one that it made.
fn Crowd.send(self, step: Step, gift: Gift, itinerary: Itinerary) -> Text {
  id = gift.id
  (actor, other_id, load) = (@member(step.by), @member(step.other).id, step.load())
  match step.deed {
    :post => return actor.post_gifts("Dates", kilos(load.weight), load.airport())
    :rename => actor.edit_parcel(id, it => it.title = "Gift {step.choice}")
    :repack => actor.edit_parcel(id, it => {
      it.goods.weight = kilos(load.weight)
      it.goods.destination = load.airport()
    })
    :split => {
      (weight, counts) = step.portion(gift)
      return actor.send(actor.splitting_off(id, "Part", kilos(weight), counts))
    }
    :withdraw => actor.withdraw(id)
    :ask => actor.send(Server.asking.ask(id, other_id))
    :stop_asking => actor.send(Server.asking.stop_asking(id, other_id))
    :offer => actor.offer(id)
    :decline => actor.decline(id)
    :accept => actor.accept(id)
    :release => actor.cancel(id)
    :hand_over => actor.hand_over(id)
    :reroute => actor.set_trip(itinerary.trip())
    :dismiss => for shown in actor.send(Server.reschedules.mine()) {
      if shown.parcel_id == id { actor.send(Server.reschedules.dismiss(id, shown.number)) }
    }
    :sleep => wait(24h, jumps: 2)
    :fill => actor.send(Server.planning.fill())
    :choose => actor.send(Server.planning.choose(actor.seen(id), other_id))
    :take_out => actor.send(Server.planning.take_out(id))
    :clear => actor.send(Server.planning.clear())
  }

  id
}

fn Crowd.compare(self, model: Model) {
  placement = @member(:hasan).send(Server.overview.placement())
  waiting = model.gifts.filter(it => it.carrier is none)
  expect placement.unplaced.map(
    it => (it.posting.id, it.posting.title, Int(it.posting.goods.weight.units), it.fits)
  )
    == waiting.map(
      it => (
        it.id,
        it.title,
        it.load.weight * 10,
        Person.all.count(person => model.fits(person, it)),
      )
    )
  expect placement.placed.map(
    it => (it.id, it.title, it.stage, Person.from_name(it.carrier else ""))
  )
    == model.gifts
      .filter(it => it.carrier is not none)
      .map(it => (it.id, it.title, model.stage_of(it), it.carrier))

  for i, gift in waiting {
    expect placement.unplaced[i].posting.goods.contents.map(it => Int(it.quantity))
      == gift.quantities
    expect Person.from_name(placement.unplaced[i].planned else "") == gift.planned
    expect (placement.unplaced[i].holdup is :room_planned)
      == (Person.all.any(it => model.is_willing(it, gift))
        and not Person.all.any(it => model.could_be_planned(it, gift)))
    @compare_matches(model, gift)
  }

  for person in Person.all {
    shown = @member(person).send(Server.cancellations.mine())
    expect Map.of(shown, it => ((person, it.parcel_id), notice_of(it)))
      == model.alerts.filter((key, _) => key.0 == person)
    @compare_reschedules(model, person)
    @compare_plan(model, person)
  }
}

fn notice_of(shown: CancellationAlert) -> Notice {
  as_accepted = shown.as_accepted else panic("the alert doesn't say which parcel")
  Notice {
    reason: shown.reason,
    weight: as_accepted.goods.weight.units,
    quantities: as_accepted.goods.contents.map(it => Int(it.quantity)),
    sender: Person.from_name(as_accepted.sender),
  }
}

fn Crowd.compare_plan(self, model: Model, person: Person) {
  expect @member(person).send(Server.my_plan.to_carry()).map(it => it.id)
    == model.gifts.filter(it => it.planned == person).map(it => it.id)
  shown = @member(person).send(Server.my_plan.carriers())
  expect shown.map(it => (it.parcel_id, Person.from_name(it.name), it.is_asked))
    == model.gifts
      .filter(it => it.sender == person and it.planned is not none)
      .map(it => { (it.id, it.planned, it.asked.has(it.planned else never)) })
}

fn Crowd.compare_reschedules(self, model: Model, sender: Person) {
  shown = @member(sender).send(Server.reschedules.mine())
  expected = model.gifts.filter(it => it.sender == sender and it.is_rescheduled)
  expect shown.map(it => (it.parcel_id, it.title, Person.from_name(it.carrier)))
    == expected.map(it => (it.id, it.title, it.carrier))
  for i, gift in expected {
    itinerary = model.itinerary_of(gift.carrier else never)
    expect time.days_between(june(9), shown[i].schedule.leaves_on) == itinerary.day
    expect time.days_between(june(9), shown[i].schedule.lands_on) == itinerary.landing(gift.load)
  }
}

// Companions with the same badge and the same room may come in either order.
fn Crowd.compare_matches(self, model: Model, gift: Gift) {
  (shown, expected) =
    (@member(gift.sender).send(Server.asking.candidates(gift.id)), model.matches(gift))
  expect Set.of(shown.filter_map(it => Person.from_name(it.companion.name))) == Set.of(expected)
  expect shown.map(
    it => (badge_for(it.standing.is_asked, it.standing.answer), it.stop?.room else 0)
  ) == expected.map(it => (gift.badge(it), kilos(max(model.room_for(it, gift), 0))))
  for it in shown {
    person = Person.from_name(it.companion.name) else never
    expect it.standing.answer == gift.answers.get(person)
    expect it.is_planned == (gift.planned == person)
    expect it.is_crowded_out == model.is_crowded_out(person, gift)
  }
}

fn new_crowd() -> (Crowd, Model) {
  crowd = Crowd {
    members: Person.all.map(it => invited(it.name, if it is :hasan { :leader } else { :pilgrim })),
  }

  var model = Model { by_id: Person.all.sorted_by(it => crowd.member(it).id) }
  for i, person in Person.all {
    model.itineraries[person] = Itinerary { bag: 12 + i, is_to_makassar: true, day: i }
    crowd.member(person).set_trip(model.itinerary_of(person).trip())
  }

  (crowd, model)
}

// Returns whether the step was allowed.
fn Crowd.take_step(self, edit model: Model, step: Step) -> Bool {
  at = step.parcel % model.gifts.size
  is_allowed = model.allows(step, model.gifts[at])
  id = @send(step, model.gifts[at], model.new_itinerary(step)) catch refusal {
    expect not is_allowed and refusal.kind is :forbidden | :invalid
    return false
  }

  expect is_allowed
  model.apply(step, at, id)
  @compare(model)
  true
}

// Few steps are allowed by chance, so this draws up to `tries` in search of one.
fn Model.draw_step(self, deed: Deed, tries: Int, seed: Int) -> Step {
  var rng = random.new(seed)
  drawn = List.filled_by(tries, _ => Step {
    by: Person.all[rng.below(4)],
    deed,
    parcel: rng.below(12),
    other: Person.all[rng.below(4)],
    choice: rng.below(12),
  })

  drawn.first_where(it => @allows(it, @gifts[it.parcel % @gifts.size])) else drawn[0]
}

// Returns each deed that was tried, with whether it was allowed, and the model as it ends.
fn walk(seed: Int, deeds: [Deed], steps: Int) -> (Set<(Deed, Bool)>, Model) {
  group = new_crowd()
  var crowd = group.0, model = group.1
  var rng = random.new(seed), tried = Set<(Deed, Bool)>()
  for number in 0..steps {
    if model.gifts.is_empty() {
      load = Load { weight: 3, is_to_makassar: true }
      model.gifts.push(Gift {
        id: crowd.member(:siti).post_gifts("Dates", 3, :upg),
        sender: :siti,
        load,
      })
    }

    // The plan is kept full, so that most steps have something to disturb.
    if number % 8 == 0 {
      _ = crowd.take_step(edit model, Step {
        by: :hasan,
        deed: :fill,
        parcel: 0,
        other: :hasan,
        choice: 0,
      })
    }

    deed = deeds[rng.below(deeds.size)]
    step = model.draw_step(deed, if rng.below(2) == 0 { 1 } else { 30 }, rng.below(1_000_000))
    tried.add((deed, crowd.take_step(edit model, step)))

    // A walk can outlast a session.
    if deed is :sleep {
      for person in Person.all { crowd.members[Int(person)].client = session_for(person.name) }
    }
  }

  (tried, model)
}

const planning_deeds: [Deed] = [:fill, :choose, :take_out, :clear]

test "the server agrees with a plain model of the group" {
  set_time_limit(120s)
  seed = each(1..=8)
  play(() => {
    // Placing a parcel and delivering it take several steps in a row, so those come more often.
    deeds = Deed.all.filter(deed => deed is not :split and not planning_deeds.has(deed))
    (tried, _) =
      walk(seed, deeds + [:ask, :ask, :accept, :accept, :reroute, :sleep, :hand_over], 460)
    expect deeds.filter(deed => not tried.has((deed, true))) == []
    expect deeds.filter(deed => not tried.has((deed, false))) == [:post, :dismiss, :sleep]
  })
}

// Nothing is withdrawn or delivered here, so the bags fill up and parcels compete for their room.
test "the server agrees with the model when there's too little room for the plan" {
  set_time_limit(120s)
  seed = each(1..=4)
  play(() => {
    deeds: List<Deed> = [
      :post, :post, :post, :repack, :ask, :offer, :decline, :accept, :reroute, :reroute,
    ]
    (tried, model) = walk(seed, deeds + [:reroute, :choose] + planning_deeds, 150)
    expect model.pushed_out > 0 and tried.has((:choose, true)) and tried.has((:choose, false))
  })
}

test "the server agrees with the model when parcels are split at every stage" {
  set_time_limit(120s)
  seed = each(1..=4)
  play(() => {
    deeds: List<Deed> = [
      :post, :post, :split, :split, :split, :ask, :ask, :offer, :decline, :accept, :accept,
    ]
    (tried, _) = walk(seed, deeds + [:withdraw, :release, :reroute, :sleep, :hand_over], 200)
    expect tried.has((:split, true)) and tried.has((:split, false)) and tried.has((:accept, true))
  })
}

test "the server agrees with the model when requests and answers cross" {
  set_time_limit(120s)
  seed = each(1..=4)
  play(() => {
    deeds: List<Deed> = [
      :ask, :ask, :ask, :stop_asking, :stop_asking, :offer, :decline, :decline, :decline,
    ]
    (tried, _) = walk(seed, deeds + [:accept, :release, :release, :repack, :choose, :clear], 150)
    expect [Deed.stop_asking, :accept, :release].all(deed => tried.has((deed, true)))
  })
}
