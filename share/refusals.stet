// The refusals that the page also shows beforehand, in place of a button.
import calls { CallError }
import ./kilos { Kilos }

// What stops a companion from taking a parcel.
pub type Obstacle = no_trip | has_left | not_offering | not_collected | too_heavy(room: Kilos)

// Tells someone why they can't carry a parcel.
pub fn Obstacle.refusal(self) -> CallError {
  match self {
    :no_trip => calls.invalid("Enter your trip first, to see whether this fits.")
    :has_left => calls.invalid("You've already set off, so you can't take more parcels.")
    :not_offering => calls.invalid("You aren't offering your spare kilos.")
    :not_collected => calls.invalid("You don't collect your bag at this parcel's airport.")
    :too_heavy(room) => calls.invalid(`You only have room for {room} kg as far as there.`)
      .with_value("room", "{room}")
  }
}

// For a sender who wants their parcel back.
pub const carrier_has_left =
  "The carrier has already left. To cancel the acceptance, ask them or a leader."
