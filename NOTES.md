# Notes

## Open questions
- **Is one server one group?** It is here. Everyone who has been let in shares one board, so another group needs another server.
- **What if a carrier's own bag gets heavier, or their flights change?** A change that would break a limit or strand a parcel is refused, and they give a parcel back first. The app never picks one to drop.
- **Does a new destination cancel an acceptance?** The brief names only weight and contents. Here it does too, since the parcel would ride other flights.
- **Is an allowance one figure?** It is here. Limits for each piece, cabin bags and sizes aren't tracked.

## Rules that always hold
1. My bag and the parcels that I've accepted are within the limit on every flight that those parcels ride.
2. I only carry a parcel to an airport where I collect my bag.
3. If a parcel's weight, contents or destination changes, nobody is carrying it until it has been inspected and accepted again.
4. A parcel has at most one carrier, and counts in that person's bag alone.
5. Nobody can make me a carrier but me, and only after the parcel's sender has asked me. I can't carry my own parcel.
6. Only I can change my trip, and only I can post, edit or withdraw my parcels.
7. A parcel that has been handed over never changes again.

| Who | Sees | Does |
|-|-|-|
| A visitor, or someone who is waiting to be let in | Nothing of the group | Joins and signs in |
| A pilgrim | Companions' names, contact details, flights and spare kilos, and each parcel with its contents | Enters a trip, posts parcels, asks, offers, accepts and hands over |
| A parcel's sender and its carrier, and nobody else | The name and phone number of whoever meets it | Cancel its acceptance |
| A leader | Also what's unplaced and why, each bag's weight, and email addresses | Also lets people in, invites and disables them, and cancels any acceptance |
| An admin | The same as a leader | Also gives out roles |

## Other rules
- A parcel rides each flight up to the first landing at its destination where the bag is collected. A bag is always collected after the last flight.
- A bag alone may be over the limit on a flight that no parcel rides.
- Weights are in tenths of a kilo. Reaching a limit exactly is allowed.
- Asking and offering reserve no room. A sender may ask several companions, and the first to accept is the carrier.
- To accept, a carrier ticks every item on the list, and confirms that they opened and weighed the parcel in person.
- A trip starts in Saudi Arabia, and its departure is in Saudi time. From then on its pilgrim takes no more parcels, and may hand over those that they have.
