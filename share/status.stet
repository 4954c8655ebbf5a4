// The steps that a placement goes through, and which desk takes each.

pub type Status = requested | confirmed | arrived | declined | withdrawn | canceled
pub type Side = sender | receiver

// Returns none if nobody can take that step.
pub table side_that_moves(from: Status, to: Status) -> Side? {
  :requested | :confirmed or :declined => :receiver
  :confirmed | :arrived                => :receiver
  :requested | :withdrawn              => :sender
  :confirmed | :canceled               => :sender
  _          | _                       => none
}

pub fn Status.holds_rooms(self) -> Bool { self is :confirmed | :arrived }

// While a placement stands, its party can't go anywhere else.
pub fn Status.stands(self) -> Bool { self is :requested | :confirmed | :arrived }
