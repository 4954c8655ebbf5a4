// A dialog that compares every hotel for one party, for a desk that knows better than the
// suggestion.
import calls
import widgets/dialog
import ../../share/party { ListedParty }
import ../../src/board { Listing }
import ../../src/overflow { Overflow }
import ../../src/placements { Quote }
import ../../src/suggestions { ToPlace }
import ./parts { Cost, OfferedHotel, UnattendedMark, rooms_text }

pub view HotelChooser(item: ToPlace, tonight: Overflow, on.close) {
  live need = item.party.details.need
  live best_first = tonight.other_hotels.sorted_by(it => {
    (not it.left.holds(@need.space()), it.posting.price.total_for(@need))
  })

  <dialog.Dialog class="chooser" aria-label="Compare hotels" on.close={on.close()}>
    <h2>"Hotels for " <bdi>{item.party.details.reference}</bdi></h2>
    <ul class="list">
      for listing in @best_first {
        <li>
          <OfferedHotel listing={listing}>
            <small>
              "{rooms_text(listing.left.rooms)} left, {listing.left.step_free} step-free"
            </small>
          </OfferedHotel>
          if not listing.is_attended { <UnattendedMark/> }
          if item.declines.any(it => it.hotel_id == listing.hotel_id) {
            <span class="badge warning">"Declined"</span>
          }
          if listing.left.shortage(@need) is some(shortage) {
            <span class="muted">"Has {shortage}"</span>
          } else {
            <Cost price={listing.posting.price} need={@need} currency={tonight.city.currency}/>
            <RequestButton
              party={item.party}
              listing={listing}
              currency={tonight.city.currency}
              disabled={not listing.is_attended}
              aria-label="Ask {listing.hotel.name}"
            />
          }
        </li>
      }
    </ul>
    <footer><button autofocus on.click={on.close()}>"Close"</button></footer>
  </dialog.Dialog>
}

pub view RequestButton(party: ListedParty, listing: Listing, currency: Str, ...button) {
  live decision = calls.deciding_on(Quote {
    party,
    hotel_id: listing.hotel_id,
    price: listing.posting.price,
    currency,
  })

  <button on.click={_ = await Server.placements.request(@decision.seen)} ...>"Request"</button>
}
