// The page. Each screen is a view with an address, and is only served if its file is imported here.
import calls { CallError }
import locale
import site
import ./layout { Layout }
import ./account_screen
import ./board_screen
import ./confirm_all
import ./hotels_screen
import ./ledger_screen
import ./overflow_screen
import ./parts
import ./people_screen
import ./placement_card
import ./reset_screens
import ./rooms_screen
import ./sign_in { Welcome }
import ./slip_screen

// Amounts that were rounded one by one wouldn't add up.
claim never uses locale.money except [parts.money_text]

// A hotel that can be chosen is never drawn without its note. The other two draw a request's hotel.
claim never uses parts.HotelLine except [
  parts.OfferedHotel,
  placement_card.PlacementList,
  confirm_all.ConfirmAllDialog,
]

// The page uses Stet's default settings.
const config = site.Config {}

// This takes a screen's place if there's no such address, or if a query that the screen awaits is
// refused.
view ErrorPage(error: CallError) at else in Layout {
  // If a session has just ended, the layout is already offering a sign-in.
  if error.kind is :signed_out and not Server.session_ended {
    <Welcome/>
  } else {
    <main class="flow narrow">
      <h1>{error.message}</h1>
      <a href="/">"Go to tonight's board"</a>
    </main>
  }
}
