// The settings that the whole board shares.
import json { Json }

pub type Currency = Text
  where it.size == 3 and it.bytes.all(letter => letter is 'A'..='Z'),
    "Enter three capitals, such as EUR."

// `time_zone` is an IANA name, such as Europe/Lisbon.
pub data City { time_zone: Text, currency: Currency }

// All of it is sent to every desk, so it must never hold anything private.
pub City is Json
