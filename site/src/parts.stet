// Small views and wordings that several screens use.
import icons { Icon }
import locale
import time { Date }
import ../../share/direction { words_and_digits }
import ../../share/hotel { Hotel }
import ../../share/party { PartyDetails }
import ../../share/rooms { Money, Need, Price }
import ../../src/board { Listing }

// An input and its label. If what's typed is refused, Stet puts the reason after the label, inside
// the div.
pub view Field(label: Str, ...input) {<div><label>{label} <input .../></label></div>}

pub view NightHeading(title: Str, night: Date) {
  <title>{title}</title>
  <hgroup><h1>{title}</h1><p>"The night of {locale.date(night, :full)}"</p></hgroup>
}

pub view PartySummary(details: PartyDetails) {
  <div class="party-summary">
    <h3><bdi>{details.reference}</bdi></h3>
    <span class="badge">{rooms_text(details.need.rooms)}</span>
    if details.need.step_free > 0 {
      <span class="badge primary">
        <Icon name={icons.accessibility}/>"{details.need.step_free} step-free"
      </span>
    }
    if not details.note.is_blank() { <p class="muted">{details.note}</p> }
  </div>
}

pub view UnattendedMark() { <span class="badge danger">"Nobody at the desk"</span> }

// One figure in a `<dl class="stats">`.
pub view Stat(label: Str, figure: Str) {
  <div><dt>{label}</dt><dd style.--letters="{figure.char_count()}">{figure}</dd></div>
}

pub view PhoneLink(hotel: Hotel) {
  <a class="phone" href="tel:{hotel.phone.replace(" ", "")}"><PhoneNumber number={hotel.phone}/></a>
}

// This forces the order of all but the letters within a word. share/direction.stet says why.
pub view PhoneNumber(number: Str) {
  <bdo dir="ltr">
    for i, (is_word, piece) in words_and_digits(number) key i {
      if is_word { <bdi>{piece}</bdi> } else { {piece} }
    }
  </bdo>
}

// Some currencies are usually written with no decimals, but a desk may still have typed some.
pub fn money_text(amount: Money, currency: Str) -> Text {
  if amount.units % 100 == 0 { return locale.money(amount, currency) }
  locale.money(amount, currency, decimals: 2)
}

pub view MoneyText(of: Money, currency: Str) {
  <bdi class="amount">{money_text(of, currency)}</bdi>
}

pub fn rooms_text(count: Int) -> Text { count.with_noun("room", "rooms") }

// `children` are the small lines under the name.
pub view HotelLine(hotel: Hotel, children: view()) {
  <div class="hotel"><bdi class="hotel-name">{hotel.name}</bdi> children()</div>
}

// A hotel that the clerk could choose. Its note may say why they shouldn't.
pub view OfferedHotel(listing: Listing, children: view()) {
  <HotelLine hotel={listing.hotel}>
    children()
    if not listing.posting.note.is_blank() { <small class="note">{listing.posting.note}</small> }
  </HotelLine>
}

pub view Cost(price: Price, need: Need, currency: Str) {
  <span class="cost">
    <b><MoneyText of={price.total_for(need)} currency={currency}/></b>
    <small>
      "{need.rooms} × " <MoneyText of={price.rate} currency={currency}/>
      " + " <MoneyText of={price.taxi_fare} currency={currency}/> " taxi"
    </small>
  </span>
}

// Gives what follows "Bo declined", which is nothing if Bo left no message.
pub fn quoted(message: Str) -> Text {
  if message.is_blank() { "" } else { ": “{message}”" }
}
