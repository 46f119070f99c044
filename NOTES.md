# Notes

## Open questions
None.

## Rules that always hold
1. My bag and the parcels that I've accepted are within the limit on every flight that those parcels ride.
2. I only carry a parcel to an airport where I collect my bag.
3. If a parcel's weight, contents or destination changes, nobody is carrying it until it has been inspected and accepted again.
4. A parcel has at most one carrier, and counts in that person's bag alone.
5. Nobody can make me a carrier but me, and only after the parcel's sender has asked me. I can't carry my own parcel.
6. Only I can change my trip, and only I can post, edit, split or withdraw my parcels.
7. A parcel that has been handed over never changes again.
8. Only a parcel's carrier, a leader, or its sender until the carrier leaves, can cancel its acceptance. It can't be withdrawn while it has a carrier.
9. Only a parcel's carrier can mark it as handed over, once they've left and the day on which it lands at its destination has begun. That day counts from midnight in eastern Indonesia (UTC+9), whatever the airport.
10. If someone else cancels the acceptance of a parcel that I'm carrying or sending, I get an alert.
11. Who meets a parcel belongs to its sender, who alone can change it, and it's deleted when the parcel is withdrawn.
12. To accept, I tick every item on the list, and confirm that I opened and weighed the parcel in person. If its goods or status have changed since I saw it, even back again, I'm refused.
13. Once I've left, a parcel stays in my bag's count and on my list, with its contents, until I hand it over, or I or a leader cancel its acceptance.
14. If my parcel's carrier changes the date or time of their departure, or the number or landing date of the flight that brings it to its destination, I get an alert. The acceptance stands, and no other change to a trip sends one.
15. A change to a parcel's weight, contents or destination clears every offer and every "no" for it. Requests stay.
16. At every moment, all the parcels planned for me fit my bag together with those I've accepted, on every flight they ride. Once asked, I can accept them in any order.
17. Only a leader puts a parcel in the plan, and it has one planned carrier at most.
18. Planning never changes a request, an acceptance, a parcel or a trip.
19. A planned carrier is a match who hasn't said no. A parcel that has left the plan returns only when a leader plans it again.
20. A split loses nothing and adds nothing. The two parts' weights, and their quantities of each item, add up to the original's.
21. The weight that's saved is the one that I typed, or I'm refused.
22. My no stands until I offer or accept, or the parcel's weight, contents or destination changes.

| Who | Sees | Does |
|-|-|-|
| A visitor, or someone who is waiting to be let in | Nothing of the group | Joins and signs in |
| A pilgrim | Companions' names, contact details, flights and spare kilos, and each parcel with its contents | Enters a trip, posts and splits parcels, asks, offers and accepts |
| A parcel's sender, and its current carrier | Who meets it, and their phone number, which nobody else sees | Cancel its acceptance, which the sender can only do until the carrier leaves. The carrier marks it as handed over |
| A parcel's sender, and its planned carrier | Who its planned carrier is, which only they and the leaders see | The sender asks them, and they can say no |
| A leader | Also the overview of what's unplaced and why, the whole plan, and email addresses | Also lets people in, invites and disables them, cancels any acceptance, and makes, changes and clears the plan |
| An admin | The same as a leader | Also gives out roles |

## Other rules
- One server is one group. Everyone who has been let in shares one board.
- A parcel rides each flight up to the first landing at its destination where the bag is collected. A bag is always collected after the last flight.
- A bag alone may be over the limit on a flight that no parcel rides.
- A flight's allowance is one figure. Limits for each piece, cabin bags and sizes aren't tracked.
- A change to a trip that would overload the bag or strand a parcel is refused, and its pilgrim gives a parcel back first. The app never picks one to drop.
- Inspections aren't kept. Only the acceptance is saved.
- Weights are in tenths of a kilo. Reaching a limit exactly is allowed.
- Every weight field takes a comma or a point as the decimal mark, whatever the page's or the browser's language. A weight with two marks, or with a second digit after its mark, is refused. So is a quantity with a fraction.
- Asking and offering reserve no room. A sender may ask several companions, and the first to accept is the carrier.
- Asking, and canceling a request, leave a companion's offer or "no" as it was. Someone who has said no can be asked again. They then show as asked and can accept, but can't be planned. The overview counts that parcel as "Waiting for inspection", as with any request. A "no" ends a request, and an offer doesn't.
- Accepting a parcel takes the place of that companion's offer or "no", so neither comes back if the acceptance is canceled. A carrier who gives a parcel back has said no to it.
- A trip starts in Saudi Arabia, and its departure is in Saudi time. From then on its pilgrim takes no more parcels.
- A trip is refused if any flight lands more than 30 days after the departure's date, and the refusal says which flight. Such a trip that was saved earlier still opens, carries parcels and is suggested as a route, but can't be saved again until it's corrected.
- Until a carrier can hand a parcel over, its screen tells them the day from which they can.
- If a carrier never marks a parcel as handed over, or has been disabled, nobody else can. It stays on its way, and a leader can only cancel the acceptance, which makes it unplaced.
- A carrier who has left can move a landing earlier, as far back as their departure's date, and may then hand over at once. The sender gets an alert about the new date, and the handover removes it.
- A pilgrim whose departure has passed can move it later, as after a delay. They keep their parcels and can accept more. Until the new departure, their senders can edit them and cancel again, and they can't be handed over.
- A departure can't be moved to a time that has passed. Airports come from a fixed list, and a parcel can't go to one in Saudi Arabia, so no room is offered to those.
- Once its carrier has left, a parcel's weight, contents and destination can't be edited. A sender who wants to cancel is told to ask the carrier or a leader. A sender who is a leader can cancel it themselves, since a leader can cancel any acceptance.
- A new title, or someone else to meet the parcel, doesn't cancel an acceptance or clear an answer. Removing an item and typing it in again does both, even in the same words.
- An offer or a "no" that crosses with an edit isn't refused. One that arrives just after the goods have changed counts for the new goods.
- After an edit cancels an acceptance, that carrier may accept again. After any other cancellation they have to be asked again. Requests to other companions come back either way.
- An alert about a cancellation gives the parcel's weight and contents as they were accepted, and a carrier's names the sender as they were called at the cancellation. Those never change, though whoever canceled is shown by their current name. An alert that was saved before these were kept has just its title.
- An alert about a cancellation stays until you dismiss it. A carrier's also goes when they accept that parcel again, and a sender's when anyone does.
- A parcel has one alert about new dates at most. It names the parcel and its carrier, and gives the departure, the flight and its landing date as they now are, even if they've been changed back or the carrier has been disabled. It goes when the sender dismisses it, the acceptance is canceled or the parcel is handed over. A further change brings it back, and a dismissal that arrives after that change does nothing.
- Alerts aren't mailed.
- Matches list the planned carrier first, then those who were asked, then offers, then the tightest fit, then those whose room is planned for other parcels, and last those who said no. Anyone whose room is planned for other parcels is marked so, even if they've been asked or have said no.
- A newcomer is offered the four commonest routes. Each shows its departure, and each flight's number, limit, landing date and whether the bag is collected. Trips that would look the same count as one route.
- Nobody posts another parcel while 20 of theirs are unplaced.
- A phone number with no country code is taken to be Indonesian, unless it looks like a Saudi mobile (05 and eight more digits). It's shown as it was typed, beside its WhatsApp link.
- A typed name, title, room, item or flight number never rearranges what's around it, whatever its script, on a screen or in an alert or a refusal. A phone number reads left to right as typed, and each quantity stays beside its item.
- Contents that look like Zamzam water, a power bank, a lighter or a vape get a warning, and aren't refused.
- A disabled person's bag and unplaced parcels leave the board and the overview, and such a parcel's screen says that it was withdrawn. What they were carrying is flagged, and the overview counts it as unplaced, but it stays theirs until its acceptance is canceled.

### Splitting a parcel
- Its sender chooses how many of each item go into a new parcel, and enters that parcel's weight and its title, which starts as the old one. The form shows both parts' weights and contents, and then leads to the new parcel.
- The original loses those items and that weight, and an item with none left goes from its list. It keeps its title and its requests. Both lists keep their order.
- The new parcel has the same sender and destination, and whoever meets the original at that moment. Nobody has been asked to carry it, and it isn't in the plan. From then on they're two ordinary parcels.
- A split changes the original's weight and contents, as an edit does. So it cancels an acceptance and alerts that carrier, clears every offer and every "no", takes the parcel out of the plan, and is refused once its carrier has left.
- A sender may split a parcel that someone has accepted, until its carrier leaves. The form warns them, and both parts count toward their 20 unplaced parcels.
- A split isn't refused because the parcel was accepted while the form was open, or was changed and then changed back. Its weight, contents and destination only have to be what they were when the form was opened.
- A split is refused unless each part has at least one item and 0.1 kg. It's also refused if it moves more of an item than there is, if it would leave its sender with over 20 unplaced parcels, or if the weight, contents or destination has changed since the form was opened. A refusal says why, and changes nothing.
- A split that's sent twice happens once. The form starts afresh each time it's opened.

### The plan
- The plan is advice. It asks nobody, sends no alert, and never blocks a request, an offer, an acceptance or an edit. Spare kilos, the room beside a match and "Bags it fits" count only accepted parcels.
- Planning gives a carrier to each waiting parcel that has none, and the rest keep theirs. It goes through the parcels twice, heaviest first: once with only the companions who've been asked for that parcel or have offered, and then with anyone. Each time it chooses whoever has the least room left to the destination, after their accepted and planned parcels.
- Of two parcels that weigh the same, the older comes first. Of two companions with the same room left, it's the one whose account's id sorts first.
- A leader chooses or changes one parcel's planned carrier, or takes it out, among the matches on its screen. A choice that breaks rule 16 or 19 is refused with the reason, and with the kilos left if it's room. So is one for a parcel whose goods or status have changed since the leader saw it. Clearing the whole plan asks first.
- A parcel leaves the plan when anyone accepts it, it's withdrawn, its weight, contents or destination changes, or its sender is disabled. It also leaves when its planned carrier says no, stops offering, departs, is disabled or no longer collects their bag there.
- If a trip edit or an acceptance leaves a bag too little room, its planned parcels are gone through heaviest first, and each that still fits is kept.
- The overview says that a parcel's room is planned for other parcels when it has no planned carrier, some match hasn't said no, and none of those has room left. It says so in place of "Waiting for inspection" even if its sender has asked someone, who can still accept it.
- A planned parcel is "Waiting for inspection" even when only someone other than its planned carrier has been asked. The parcel's screen shows whether its planned carrier has been.
- The overview's totals with and without a planned carrier leave out a parcel whose carrier is disabled. It can't be planned until its acceptance is canceled.
