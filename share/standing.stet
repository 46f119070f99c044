// How things stand between a parcel and one companion. The sender asks, and the companion answers,
// in either order.
import json { Json }
import server/store

pub type Answer = offered | declined

pub data Standing { is_asked: Bool = false, answer: Answer? = none }

// All of it is sent to the companion, the sender and the leaders.
pub Standing is Json

// ## What each action does

// The carrier gives a parcel back, and its sender or a leader takes it back. `repack` is any change
// to its goods. Withdrawing a parcel isn't here, since that deletes its standings.
pub type Event = ask | stop_asking | offer | decline | accept | give_back | take_back | repack

// The server saves this by `State.record`.
pub fn Standing.after(self, event: Event) -> Standing {
  match event {
    :ask => Standing { ..self, is_asked: true }
    :stop_asking | :take_back => Standing { ..self, is_asked: false }

    // An offer that crosses with the sender's request mustn't undo it.
    :offer => Standing { ..self, answer: :offered }
    :decline | :give_back => Standing { is_asked: false, answer: :declined }

    // The request stays, so that a carrier can accept again after a repacking.
    :accept => Standing { is_asked: true, answer: none }
    :repack => Standing { ..self, answer: none }
  }
}

// ## How it's read

// What people are shown, and what the order of the matches and the overview go by.
pub type Stance = asked | offered | silent | declined

// A request shows in place of an answer.
pub fn Standing.stance(self) -> Stance {
  if @is_asked { return :asked }
  match @answer {
    some(:offered) => :offered
    some(:declined) => :declined
    none => :silent
  }
}

// A no keeps its companion out of the plan, even while a request is shown in its place.
pub fn Standing.has_said_no(self) -> Bool {
  // The claims and the code both call this, so only this claim would notice a mistake in it.
  claim result == (@answer == some(Answer.declined))

  @answer is some(:declined)
}

// ## How it was saved before

pub Standing is store.Row {
  version = 2

  fn upgrade(take old: StandingV1) -> Standing {
    match old {
      :offered => Standing { answer: :offered }
      :asked => Standing { is_asked: true }
      :declined => Standing { answer: :declined }
    }
  }
}

// Standing as earlier releases saved it.
type StandingV1 = offered | asked | declined
