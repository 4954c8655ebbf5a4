// A hotel, as every desk and every guest's slip shows it. A form shows the message that follows
// each `where`.
import json { Json }

pub type HotelName = Text
  where not it.is_blank() and it.char_count() <= 60, "Enter a name of up to 60 characters."

pub type Address = Text
  where not it.is_blank() and it.char_count() <= 120, "Enter an address of up to 120 characters."

pub type Phone = Text
  where not it.is_blank() and it.char_count() <= 30, "Enter a number of up to 30 characters."

pub data Hotel { name: HotelName, address: Address, phone: Phone }

// The whole row is sent to every desk, so it must never hold anything private.
pub Hotel is Json
