// What's saved for a pilgrim who has entered their trip.
import ../share/trip { Trip }

pub data Bag { trip: Trip }
