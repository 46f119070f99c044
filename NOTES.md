# Notes

## Open questions
None.

## Rules that always hold
A parcel's *goods* are its weight, contents and destination. src/rules.stet has these headings and numbers, in this order.

### Trips and bags
1. My bag and the parcels that I've accepted are within the limit on every flight that those parcels ride.
2. I only carry a parcel to an airport where I collect my bag.
3. The weight that's saved, of a bag, a limit or a parcel, is the one that I typed, or I'm refused.
4. Only I can change my trip.

### Parcels
5. Only I can post, edit, split or withdraw my parcels.
6. Who meets a parcel belongs to its sender, who alone can change it, and it's deleted when the parcel is withdrawn.
7. A change to a parcel's goods, by an edit or a split, cancels its acceptance, so nobody is carrying it until it has been inspected and accepted again. It also clears every offer and every "no" for it, and takes it out of the plan. Requests stay.
8. A split loses nothing and adds nothing. The two parts' weights, and their quantities of each item, add up to the original's.

### Requests and answers
9. Only I change my offer or my "no", apart from rule 7, so asking me and canceling that leave it as it was. My "no" stands until I offer or accept.

### Carrying
10. Nobody can make me a carrier but me, and only after the parcel's sender has asked me. I can't carry my own parcel.
11. To accept, I tick every item on the list, and confirm that I opened and weighed the parcel in person. If its goods or status have changed since I saw it, even back again, I'm refused.
12. A parcel has at most one carrier, and counts in that person's bag alone.
13. A parcel that has been handed over never changes again.
14. Only a parcel's carrier can mark it as handed over, once they've left and the day on which it lands at its destination has begun. That day counts from midnight in eastern Indonesia (UTC+9), whatever the airport.
15. Only a parcel's carrier, a leader, or its sender until the carrier leaves, can cancel its acceptance. It can't be withdrawn while it has a carrier.
16. Once I've left, I accept no more parcels. Each that I have stays in my bag's count and on my list, with the same goods, until I hand it over, or I or a leader cancel its acceptance.

### Alerts
17. If someone else cancels the acceptance of a parcel that I'm carrying or sending, I get an alert.
18. If my parcel's carrier changes the date or time of their departure, or the number or landing date of the flight that brings it to its destination, I get an alert. The acceptance stands, and no other change to a trip sends one.

### The plan
19. Only a leader puts a parcel in the plan, and it has one planned carrier at most. A parcel that has left the plan returns only when a leader plans it again.
20. Planning never changes a request, an acceptance, a parcel or a trip.
21. A planned carrier is a match who hasn't said no.
22. At every moment, all the parcels planned for me fit my bag together with those I've accepted, on every flight they ride. Once asked, I can accept them in any order.

### Who sees and does what
| Who | Sees | Does |
|-|-|-|
| A visitor, or someone who is waiting to be let in | Nothing of the group | Joins and signs in |
| A pilgrim | Companions' names, contact details, flights and spare kilos, and each parcel with its contents | Enters a trip, posts and splits parcels, asks, offers and accepts |
| A parcel's sender, and its current carrier | Who meets it, and their phone number, which nobody else sees | What rules 14 and 15 allow |
| A parcel's sender, and its planned carrier | Who its planned carrier is, which only they and the leaders see | The sender asks them, and they can say no |
| A leader | Also the overview of what's unplaced and why, the whole plan, and email addresses | Also lets people in, invites and disables them, cancels any acceptance, even of their own parcel, and makes, changes and clears the plan |
| An admin | The same as a leader | Also gives out roles |

## Other rules

### Trips and weights
- A parcel rides each flight up to the first landing at its destination where the bag is collected. A bag is always collected after the last flight, and alone it may be over the limit on a flight that no parcel rides.
- Weights are in tenths of a kilo. Reaching a limit exactly is allowed.
- Every weight field takes a comma or a point as the decimal mark, whatever the page's or the browser's language. A weight with two marks, or with a second digit after its mark, is refused. So is a quantity with a fraction.
- A change to a trip that would break rule 1 or 2 is refused, and its pilgrim gives a parcel back first. The app never picks one to drop.
- A trip starts in Saudi Arabia, and its departure is in Saudi time. A parcel can't go to an airport there, so no room is offered to those.
- A trip is refused if any flight lands more than 30 days after the departure's date, and the refusal says which flight. Such a trip that's already saved still opens, carries parcels and is suggested as a route, but can't be saved again until it's corrected.
- A departure can't be moved to a time that has passed. One that has passed can be moved later, as after a delay, and its pilgrim then counts as not having left. They keep their parcels and can accept more, and their senders can edit, split and cancel again.
- A carrier who has left can move a landing earlier, as far back as their departure's date, and may then hand over at once, which removes the sender's alert about that date.
- A newcomer is offered the four commonest routes. Each shows its departure, and each flight's number, limit, landing date and whether the bag is collected. Trips that would look the same count as one route.

### Posting and splitting
- A post or a split is refused if it would leave its sender with over 20 unplaced parcels. Both parts of a split count, even if the parcel had been accepted.
- A new title, or someone else to meet the parcel, isn't a change to its goods. Removing an item and typing it in again is, even in the same words.
- Contents that look like Zamzam water, a power bank, a lighter or a vape get a warning, and aren't refused.
- To split a parcel, its sender chooses how many of each item go into a new one, and enters that parcel's weight and its title, which starts as the old one. The form starts afresh each time it's opened, and warns if the parcel has been accepted. It shows both parts' weights and contents, and then leads to the new parcel.
- The original loses those items and that weight, and an item with none left goes from its list. It keeps its title. Both lists keep their order.
- The new parcel has the same sender and destination, and whoever meets the original at that moment. Nobody has been asked to carry it, and it isn't in the plan. From then on they're two ordinary parcels.
- A split is refused unless each part has at least one item and 0.1 kg, it moves no more of an item than there is, and the goods are what they were when the form was opened. It doesn't matter if they were changed and changed back, or if the parcel was accepted meanwhile. A refusal says why, and changes nothing. A split that's sent twice happens once.

### Asking and carrying
- Asking and offering reserve no room. A sender may ask several companions, and the first to accept is the carrier.
- While a companion is being asked, that's shown in place of their offer or "no". So someone who has said no can be asked again, and then shows as asked and can accept, but can't be planned. A "no" ends a request, and an offer doesn't.
- An offer or a "no" that crosses with an edit or a split isn't refused. One that arrives just after the goods have changed counts for the new goods.
- Matches list the planned carrier first, then those who were asked, then offers, then the tightest fit, then those whose room is planned for other parcels, and last those who said no. Anyone whose room is planned for other parcels is marked so, even if they've been asked or have said no.
- Accepting a parcel takes the place of that companion's offer or "no", so neither comes back if the acceptance is canceled. A carrier who gives a parcel back has said no to it.
- After a change to the goods cancels an acceptance, that carrier may accept again. After any other cancellation they have to be asked again. Requests to other companions come back either way.
- Until a carrier can hand a parcel over, its screen tells them the day from which they can. Once they've left, it tells the sender to ask them or a leader to cancel.
- If a carrier never marks a parcel as handed over, or has been disabled, it stays on its way. A leader can only cancel the acceptance, which makes it unplaced.

### Alerts
- An alert about a cancellation gives the parcel's weight and contents as they were accepted, and a carrier's names the sender as they were called at the cancellation. Those never change, though whoever canceled is shown by their current name. An alert that was saved before these were kept has just its title.
- An alert about a cancellation stays until you dismiss it. A carrier's also goes when they accept that parcel again, and a sender's when anyone does.
- A parcel has one alert about new dates at most. It names the parcel and its carrier, and gives the departure, the flight and its landing date as they now are, even if they've been changed back or the carrier has been disabled. It goes when the sender dismisses it, the acceptance is canceled or the parcel is handed over. A further change brings it back, and a dismissal that arrives after that change does nothing.

### The plan and the overview
- The plan is advice. It sends no alert, and never blocks a request, an offer, an acceptance or an edit. Spare kilos, the room beside a match and "Bags it fits" count only accepted parcels.
- Planning gives a carrier to each waiting parcel that has none, and the rest keep theirs. It goes through the parcels twice, heaviest first: once with only the companions who've been asked for that parcel or have offered, and then with anyone. Each time it chooses whoever has the least room left to the destination, after their accepted and planned parcels.
- Of two parcels that weigh the same, the older comes first. Of two companions with the same room left, it's the one whose account's id sorts first.
- A leader chooses or changes one parcel's planned carrier, or takes it out, among the matches on its screen. A choice that breaks rule 21 or 22 is refused with the reason, and with the kilos left if it's room. So is one for a parcel whose goods or status have changed since the leader saw it. Clearing the whole plan asks first.
- Besides rule 7, a parcel leaves the plan when anyone accepts it, it's withdrawn or its sender is disabled. It also leaves when its planned carrier says no, stops offering, departs, is disabled or no longer collects their bag there.
- If a trip edit or an acceptance leaves a bag too little room, its planned parcels are gone through heaviest first, and each that still fits is kept.
- The overview says that a parcel's room is planned for other parcels when it has no planned carrier, some match hasn't said no, and none of those has room left. It says so even if its sender has asked someone, who can still accept it.
- Otherwise a parcel is "Waiting for inspection" once any match has been asked, even one who had said no, or who isn't its planned carrier. The parcel's screen shows whether its planned carrier has been.

### People
- A disabled person's bag and unplaced parcels leave the board and the overview, and such a parcel's screen says that it was withdrawn.
- What a disabled person was carrying is flagged, and stays theirs until its acceptance is canceled. Until then the overview counts it as unplaced, but it can't be planned, and is in neither of the plan's totals.
- A phone number with no country code is taken to be Indonesian, unless it looks like a Saudi mobile (05 and eight more digits). It's shown as it was typed, beside its WhatsApp link.
- A typed name, title, room, item or flight number never rearranges what's around it, whatever its script, on a screen or in an alert or a refusal. A phone number reads left to right as typed, and each quantity stays beside its item.
