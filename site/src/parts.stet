// Small views and wordings that several screens use.
import icons { Icon }
import locale
import time { Date }
import ../../share/hotel { Hotel }
import ../../share/party { PartyDetails }

// An input and its label. If what's typed is refused, Stet puts the reason after the label, inside
// the div.
pub view Field(label: Str, ...input) {<div><label>{label} <input .../></label></div>}

pub view NightHeading(title: Str, night: Date) {
  <hgroup><h1>{title}</h1><p>"The night of {locale.date(night, :full)}"</p></hgroup>
}

pub view PartySummary(details: PartyDetails) {
  <div class="party-summary">
    <h3>{details.reference}</h3>
    <span class="badge">{rooms_text(details.need.rooms)}</span>
    if details.need.step_free > 0 {
      <span class="badge primary">
        <Icon name={icons.accessibility}/>"{details.need.step_free} step-free"
      </span>
    }
    if not details.note.is_blank() { <p class="muted">{details.note}</p> }
  </div>
}

// One figure in a `<dl class="stats">`.
pub view Stat(label: Str, figure: Str) { <div><dt>{label}</dt><dd>{figure}</dd></div> }

pub view PhoneLink(hotel: Hotel) {
  <a class="phone" href="tel:{hotel.phone.replace(" ", "")}">{hotel.phone}</a>
}

pub fn rooms_text(count: Int) -> Text { count.with_noun("room", "rooms") }
