// A traveling party, as its desk describes it.
import ./rooms { Need, Note }

pub type Reference = Text
  where not it.is_blank() and it.char_count() <= 30, "Enter a reference of up to 30 characters."

pub data PartyDetails { reference: Reference, need: Need = Need {}, note: Note = "" }
pub data ListedParty { key id: Text, details: PartyDetails }
