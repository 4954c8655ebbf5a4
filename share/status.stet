// The steps that a placement goes through, and which desk takes each.

pub type Status = requested | confirmed | arrived | declined | withdrawn | canceled
pub type Side = sender | receiver

pub table Status.can_become(self, next: Status) -> Bool {
  :requested | :confirmed or :declined or :withdrawn => true
  :confirmed | :arrived or :canceled                 => true
  _          | _                                     => false
}

pub table Status.set_by(self) -> Side {
  :requested or :withdrawn or :canceled => :sender
  :confirmed or :declined or :arrived   => :receiver
}

pub fn Status.holds_rooms(self) -> Bool { self is :confirmed | :arrived }

// While a placement stands, its party can't go anywhere else.
pub fn Status.stands(self) -> Bool { self is :requested | :confirmed | :arrived }
