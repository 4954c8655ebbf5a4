// Small views and wordings that several screens use.
import locale
import time { Date }

// An input and its label. If what's typed is refused, Stet puts the reason after the label, inside
// the div.
pub view Field(label: Str, ...input) {<div><label>{label} <input .../></label></div>}

pub view NightHeading(title: Str, night: Date) {
  <hgroup><h1>{title}</h1><p>"The night of {locale.date(night, :full)}"</p></hgroup>
}
