// A parcel as it's saved.
import ../share/contact { Phone, ShortText }
import ../share/goods { Goods }
import ./bag { Cargo }

pub type Title = Text
  where not it.is_blank() and it.char_count() <= 60, "Name the parcel, in up to 60 characters."

// There's only room here for one carrier.
pub type Status = unplaced | accepted(carrier_id: Text) | handed_over(carrier_id: Text)

// `revision` goes up whenever the goods or the status change. So a call that was sent before that
// is refused, even if they've since been changed back.
pub data Parcel {
  sender_id: Text,
  title: Title,
  goods: Goods,
  status: Status = :unplaced,
  revision: Int = 1,
}

// A status as it's shown. An accepted parcel is on its way once its carrier has left.
pub type Stage = unplaced | accepted | on_its_way | handed_over

pub fn Parcel.move_to(edit self, take status: Status) {
  proved require status is not :accepted(_)

  @status = status
  @revision += 1
}

// main.stet keeps this for the mutation that checks an inspection.
pub fn Parcel.give_to(edit self, carrier_id: Str) {
  @status = :accepted(carrier_id)
  @revision += 1
}

// Who is carrying it, or who did.
pub fn Parcel.carrier_id(self) -> Text? {
  // The rules and the code both call this, so only these claims would notice a mistake in it.
  claim (result is none) == (@status is :unplaced)
  claim if @status is :accepted(holder) | :handed_over(holder) { result == holder }

  match @status {
    :unplaced => none
    :accepted(id) | :handed_over(id) => id
  }
}

pub fn Parcel.cargo(self) -> Cargo {
  claim result.weight == @goods.weight and result.destination == @goods.destination

  Cargo { weight: @goods.weight, destination: @goods.destination }
}

// Who meets the carrier at the airport. With no name, it's the sender.
pub data Pickup { name: ShortText = "", phone: Phone = "" }

// The part of a parcel that the group can't see.
pub data Hidden { pickup: Pickup = Pickup {} }
