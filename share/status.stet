// The steps that a placement goes through, and which desk takes each.

pub type Status = requested | confirmed | arrived | declined | withdrawn | canceled
pub type Side = sender | receiver

pub table Status.can_become(self, next: Status) -> Bool {
  :requested | :confirmed or :declined or :withdrawn => true
  :confirmed | :arrived or :canceled                 => true
  _          | _                                     => false
}

pub table Status.set_by(self) -> Side {
  :requested or :withdrawn or :canceled => :sender
  :confirmed or :declined or :arrived   => :receiver
}

pub fn Status.holds_rooms(self) -> Bool { self is :confirmed | :arrived }

// While a placement stands, its party can't go anywhere else.
pub fn Status.stands(self) -> Bool { self is :requested | :confirmed | :arrived }

// The rules and the mutations both use these functions, so only these claims would notice a mistake
// in them. A party isn't free to go elsewhere while a hotel holds rooms for it, or still could.
claim every status: Status {
  if status.holds_rooms() or status.can_become(:confirmed) { status.stands() }
}

// A hotel can't take back the rooms of guests who may be on their way.
claim every from: Status {
  every to: Status {
    if from.holds_rooms() and from.can_become(to) and to.set_by() is :receiver { to.holds_rooms() }
  }
}

// The ledger goes by a placement's status to tell that it was ever confirmed. It has one of these
// three from the step that confirms it, and from then on.
claim every from: Status {
  every to: Status {
    if from.can_become(to) {
      (to is :confirmed | :arrived | :canceled)
        == (to is :confirmed or from is :confirmed | :arrived | :canceled)
    }
  }
}
