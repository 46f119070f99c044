// What the server saves, and the rules that it follows. Rows are held in memory, and each change is
// synced to a log on disk before the reply is sent.
import server/members
import server/private_rows { Private }
import server/saved_state
import server/store
import ../share/contact { Contact }
import ../share/standing { Event, Standing }
import ./bag
import ./bag { Bag, Cargo }
import ./cancellations { Cancellation }
import ./parcel { Hidden, Parcel, Stage }
import ./roles { Role }
import ./rules
import ./saved_plan

// A form shows the message that follows each `where`.
pub type UserName = Text
  where not it.is_blank() and it.char_count() <= 100, "Enter a name of up to 100 characters."

pub data Profile { contact: Contact }

// The parcels that are planned for one carrier, by id.
pub data Plan { cargo: Map<Text, Cargo> }

pub type State {
  pub bags: store.Table<Text, Bag> = store.Table(),  // by user id
  pub parcels: store.Table<Text, Parcel, store.InMemory, ParcelIndexes> = store.Table(),
  pub pickups: store.Table<Text, Private<Hidden>> = store.Table(),     // by parcel id
  pub standings: store.Table<(Text, Text), Standing> = store.Table(),  // by parcel and companion

  pub plans: store.Table<Text, Plan, store.InMemory, PlanIndexes> = store.Table(),  // by user id

  // By the person to tell, and the parcel.
  pub cancellations: store.Table<(Text, Text), Cancellation> = store.Table(),

  // The number of each alert about a carrier's new dates, by parcel id. No number is used twice.
  pub reschedules: store.Table<Text, Int> = store.Table(),
  pub last_reschedule: Int = 0,

  // These are by user id. Show names to others, and not email addresses.
  pub names: store.Table<Text, UserName> = store.Table(),
  pub profiles: store.Table<Text, Profile> = store.Table(),

  // When each disabled account was disabled. Those people are left off the board.
  pub disabled: store.Table<Text, Moment> = store.Table(),
}

pub State is store.Tables

pub data ParcelIndexes { sender: store.Index<Text> }

pub ParcelIndexes is store.Indexes<Text, Parcel> {
  fn add_keys(edit self, _id: Text, parcel: Parcel) { @sender.add(parcel.sender_id) }
}

pub data PlanIndexes { parcel: store.Index<Text> }

pub PlanIndexes is store.Indexes<Text, Plan> {
  fn add_keys(edit self, _carrier_id: Text, planned: Plan) {
    claim every id: Text {
      @parcel.has(id) == ((old @parcel).has(id) or planned.cargo.has(id))
    }

    for id, _ in planned.cargo { @parcel.add_unique(id) }
  }
}

pub fn State.stage_of(self, saved: Parcel, now: Moment) -> Stage {
  match saved.status {
    :unplaced => :unplaced
    :accepted(id) if @bags.get(id)?.trip.has_left(now) == true => :on_its_way
    :accepted(_) => :accepted
    :handed_over(_) => :handed_over
  }
}

pub fn State.standing(self, parcel_id: Str, person_id: Str) -> Standing {
  // The rules and the code both call this, so only this claim would notice a mistake in it.
  spec saved = @standings.row((parcel_id, person_id))
  claim result.is_asked == (saved?.is_asked == true) and result.answer == saved?.answer

  @standings.get((parcel_id, person_id)) else Standing {}
}

// An event that changes nothing saves nothing, so a made-up id can't add a row.
pub fn State.record(edit self, parcel_id: Str, person_id: Str, event: Event) {
  was = @standing(parcel_id, person_id)
  next = was.after(event)
  if next != was { @standings.put((parcel_id, person_id), next) }
}

// Takes a parcel out of its carrier's bag, if it's in one. Their dates then no longer matter to it.
pub fn State.take_out_of_bag(edit self, id: Str, saved: Parcel) {
  claim if saved_plan.all_fit(old self) { saved_plan.all_fit(self) }

  :accepted(carrier_id) = saved.status else return
  holder = @bags.get(carrier_id) else panic("a carrier has a bag")
  @bags.put(carrier_id, holder.without(id))
  @reschedules.remove(id)
}

pub const database = saved_state.Database<State>.new()

// Users sign in with an email address that they've shown is theirs. Their session is in a cookie.
pub const store_options: saved_state.Options = saved_state.Options {
  members: members.Options {
    token_transport: :cookie,
    names: :confirmed_emails,
    // So that an admin who leaves can be removed by another. Any admin can then demote or disable
    // the rest, so say that in your README.
    top_role: Role.admin.rank(),
  },
}

pub State is saved_state.Stored {
  keeps_members = true
  keeps_jobs = true
  staff_role = Role.leader.rank()  // The lowest rank for an export that takes `Staff`.

  // This runs after every change, whichever mutation, job or sign-up made it. If a rule is broken,
  // nothing is saved. Each `proved require` has `stet prove` show that no mutation breaks its rule.
  // That line never runs, so the guard has to be apart from it. Both use the name of the check in
  // rules.stet, which has the number of its rule in NOTES.md.
  fn rules(before: State, after: State, edit tx: saved_state.Tx) {
    // A new table won't compile until it's listed here.
    State {
      names,
      disabled,
      profiles,
      bags: _,
      parcels: _,
      pickups: _,
      standings: _,
      plans: _,
      cancellations: _,
      reschedules: _,
      last_reschedule: _,
    } = after

    is_leader = tx.role >= Role.leader.rank()

    // ## Accounts

    only_own_name = names.all_changes(before.names, (member_id, _, _) => member_id == tx.user_id)
    tx.guard_rule("only a leader can set someone else's name", only_own_name or is_leader)

    nobody_disabled = disabled.all_changes(before.disabled, (_, _, _) => false)
    tx.guard_rule("only a leader can take someone off the board", nobody_disabled or is_leader)

    only_own_profile = profiles.all_changes(before.profiles, (id, _, _) => id == tx.user_id)
    tx.guard_rule("only its owner can change a profile", only_own_profile)

    // ## Trips and bags (rule 4)

    only_own_trip = tx.keeps_rule(
      "only its pilgrim can change a trip",
      rules.only_own_trip(before, after, tx.user_id),
    )
    proved require only_own_trip

    trips_are_short = tx.keeps_rule(
      "no flight lands more than 30 days after its trip's departure",
      rules.trips_are_short(before, after),
    )
    proved require trips_are_short

    // ## Parcels (rules 5 to 7)

    only_own_parcels = tx.keeps_rule(
      "only its sender can post, edit or withdraw a parcel",
      rules.only_own_parcels(before, after, tx.user_id),
    )
    proved require only_own_parcels

    only_sender_sets_pickup = tx.keeps_rule(
      "only its sender can change who meets a parcel",
      rules.only_sender_sets_pickup(before, after, tx.user_id),
    )
    proved require only_sender_sets_pickup

    change_cancels_acceptance = tx.keeps_rule(
      "changing a parcel cancels its acceptance",
      rules.change_cancels_acceptance(before, after),
    )
    proved require change_cancels_acceptance

    change_clears_answers = tx.keeps_rule(
      "changing a parcel clears every offer and every no, and keeps its requests",
      rules.change_clears_answers(before, after),
    )
    proved require change_clears_answers

    change_takes_out_of_plan = tx.keeps_rule(
      "changing a parcel takes it out of the plan",
      rules.change_takes_out_of_plan(before, after),
    )
    proved require change_takes_out_of_plan

    // ## Requests and answers (rule 9)

    answers_stand = tx.keeps_rule(
      "only a companion changes their answer, and their no stands until they offer or accept",
      rules.answers_stand(before, after, tx.user_id),
    )
    proved require answers_stand

    // ## Carrying (rules 10 to 16)

    only_sender_asks = tx.keeps_rule(
      "only its sender can ask someone to carry a parcel",
      rules.only_sender_asks(before, after, tx.user_id),
    )
    proved require only_sender_asks

    carrier_consented = tx.keeps_rule(
      "a carrier has been asked, and takes an unplaced parcel themselves",
      rules.carrier_consented(before, after, tx.user_id),
    )
    proved require carrier_consented

    revision_rises = tx.keeps_rule(
      "a parcel's revision rises when its goods or status change, and never falls",
      rules.revision_rises(before, after),
    )
    proved require revision_rises

    items_are_distinct = tx.keeps_rule(
      "each item in a parcel needs a tick of its own",
      rules.items_are_distinct(before, after),
    )
    proved require items_are_distinct

    handover_is_final = tx.keeps_rule(
      "a parcel that has been handed over never changes",
      rules.handover_is_final(before, after),
    )
    proved require handover_is_final

    only_carrier_hands_over = tx.keeps_rule(
      "only its carrier can hand a parcel over, once they've left and its landing day has begun",
      rules.only_carrier_hands_over(before, after, tx.user_id, tx.now),
    )
    proved require only_carrier_hands_over

    only_parties_cancel = tx.keeps_rule(
      "only its carrier, a leader, or its sender before the departure can cancel an acceptance",
      rules.only_parties_cancel(before, after, tx.user_id, is_leader, tx.now),
    )
    proved require only_parties_cancel

    only_unplaced_withdrawn = tx.keeps_rule(
      "a parcel that has a carrier isn't withdrawn",
      rules.only_unplaced_withdrawn(before, after),
    )
    proved require only_unplaced_withdrawn

    departure_closes_bag = tx.keeps_rule(
      "no parcel is accepted or repacked once its carrier has left",
      rules.departure_closes_bag(before, after, tx.now),
    )
    proved require departure_closes_bag

    departed_cargo_stays = tx.keeps_rule(
      "once a carrier has left, only they or a leader can take a parcel out of their bag",
      is_leader or rules.departed_cargo_stays(before, after, tx.user_id, tx.now),
    )
    proved require departed_cargo_stays

    // ## Alerts (rules 17 and 18)

    cancellation_raises_alerts = tx.keeps_rule(
      "a carrier or a sender is alerted when someone else cancels their acceptance",
      rules.cancellation_raises_alerts(before, after, tx.user_id),
    )
    proved require cancellation_raises_alerts

    cancellation_alerts_are_true = tx.keeps_rule(
      "an alert about a cancellation is only written by one",
      rules.cancellation_alerts_are_true(before, after),
    )
    proved require cancellation_alerts_are_true

    cancellation_alerts_stay = tx.keeps_rule(
      "an alert about a cancellation stays until it's dismissed or settled",
      rules.cancellation_alerts_stay(before, after, tx.user_id),
    )
    proved require cancellation_alerts_stay

    reschedule_raises_alerts = tx.keeps_rule(
      "a sender is alerted when their parcel's departure, flight or landing day changes",
      rules.reschedule_raises_alerts(before, after),
    )
    proved require reschedule_raises_alerts

    reschedule_alerts_are_true = tx.keeps_rule(
      "an alert about new dates is only raised by such a change, and has a new number",
      rules.reschedule_alerts_are_true(before, after, tx.user_id),
    )
    proved require reschedule_alerts_are_true

    reschedule_alerts_stay = tx.keeps_rule(
      "an alert about new dates stays until it's dismissed",
      rules.reschedule_alerts_stay(before, after, tx.user_id),
    )
    proved require reschedule_alerts_stay

    reschedule_alerts_end_with_acceptance = tx.keeps_rule(
      "an alert about new dates ends with the acceptance",
      rules.reschedule_alerts_end_with_acceptance(before, after),
    )
    proved require reschedule_alerts_end_with_acceptance

    // ## The plan (rules 19 and 20)

    only_leader_plans = tx.keeps_rule(
      "only a leader puts a parcel in the plan, and not for someone who has left",
      rules.only_leader_plans(before, after, is_leader, tx.now),
    )
    proved require only_leader_plans

    departure_ends_plan = tx.keeps_rule(
      "a parcel leaves the plan for good when its planned carrier departs",
      rules.departure_ends_plan(before, after, tx.now),
    )
    proved require departure_ends_plan

    others_plans_stay = tx.keeps_rule(
      "only a leader, its planned carrier or a change to it takes a parcel out of the plan",
      is_leader or rules.others_plans_stay(before, after, tx.user_id),
    )
    proved require others_plans_stay

    planning_is_advice = tx.keeps_rule(
      "planning never changes a request, an acceptance, a parcel or a trip",
      rules.planning_is_advice(before, after),
    )
    proved require planning_is_advice

    // ## What `invariants` guards (rules 12, 21 and 22)

    // The `if` leaves out the tests that break a rule on purpose.
    if not tx.skips_proof {
      proved require if rules.all_agree(before) { rules.all_agree(after) }
      proved require if rules.plan_is_sound(before) { rules.plan_is_sound(after) }
    }
  }

  // This also runs on the rows that a new release starts with.
  fn invariants(before: State, after: State, edit checks: saved_state.Checks) {
    // This holds for any rows at all, so it covers a start. As a `proved require`, it's left to
    // each caller's proof, where the prover doesn't get from `have_passed` to the guard.
    claim if checks.have_passed() { rules.all_agree(after) and rules.plan_is_sound(after) }

    // Rule 12.
    checks.guard_rule(
      "a parcel is in its carrier's bag, and in no other",
      rules.all_rows_agree(after),
    )

    // Rules 21 and 22.
    checks.guard_rule(
      "a planned carrier is a match who hasn't said no, and has room for all that's planned",
      rules.all_plans_are_sound(after),
    )

    // Rule 6.
    pickups_match_parcels = checks.keeps_rule(
      "who meets a parcel is saved with it, and belongs to its sender",
      rules.pickups_match_parcels(before, after),
    )
    proved require pickups_match_parcels
  }
}

pub proof fn new_state_agrees() {
  claim rules.all_agree(State {}) and rules.plan_is_sound(State {})
}
