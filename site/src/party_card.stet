// A party that has no hotel yet, and the one that's suggested for it.
import calls
import icons { Icon }
import widgets/dialog
import ../../share/direction { isolated }
import ../../share/party { ListedParty }
import ../../src/board { Listing }
import ../../src/overflow { Overflow }
import ../../src/parties
import ../../src/suggestions { ToPlace }
import ./hotel_chooser { HotelChooser, RequestButton }
import ./parts { Cost, OfferedHotel, PartySummary, quoted }
import ./party_forms { PartyEditor }

pub view PartyCard(item: ToPlace, tonight: Overflow) {
  live details = item.party.details
  var is_comparing = false

  <li class="card party" class.stuck={item.suggested is none} tabindex="-1">
    <header>
      <PartySummary details={@details}/>
      <PartyButtons party={item.party}/>
    </header>
    for i, decline in item.declines key i {
      <p class="remark danger">
        <bdi>{decline.hotel_name}</bdi> " declined{quoted(decline.message)}"
      </p>
    }
    <div class="destination">
      if item.suggested is some(listing) {
        <OfferedHotel listing={listing}><small>"Cheapest that fits"</small></OfferedHotel>
        <Cost price={listing.posting.price} need={@details.need} currency={tonight.city.currency}/>
      } else {
        <p>{why_not_placed(item, tonight.other_hotels)}</p>
      }
      <div class="row">
        if not tonight.other_hotels.is_empty() {
          <button
            class="ghost"
            aria-label="Compare hotels for {@details.reference}"
            on.click={@is_comparing = true}
          >
            "Compare"
          </button>
        }
        if item.suggested is some(listing) {
          <RequestButton
            class="primary"
            party={item.party}
            listing={listing}
            currency={tonight.city.currency}
            aria-label="Request {listing.hotel.name} for {@details.reference}"
          />
        }
      </div>
    </div>
    if @is_comparing {
      <HotelChooser item={item} tonight={tonight} on.close={@is_comparing = false}/>
    }
  </li>
}

fn why_not_placed(item: ToPlace, other_hotels: [Listing]) -> Str {
  need = item.party.details.need
  large_enough = other_hotels.filter(it => it.left.rooms >= need.rooms)
  suitable = large_enough.filter(it => it.left.step_free >= need.step_free)
  willing = suitable.filter(listing => not item.declines.any(it => it.hotel_id == listing.hotel_id))
  if other_hotels.is_empty() {
    "No other hotel has posted rooms yet."
  } else if large_enough.is_empty() {
    "No hotel has room for this whole party."
  } else if suitable.is_empty() {
    "The hotels with enough rooms don't have enough step-free ones."
  } else if willing.is_empty() {
    "Every hotel that has room has declined."
  } else if suitable.all(it => not it.is_attended) {
    "Every hotel that has room has nobody at the desk."
  } else if willing.all(it => not it.is_attended) {
    "Every hotel that has room has declined, or has nobody at the desk."
  } else {
    "The rooms that would fit are suggested or requested for your other parties."
  }
}

view PartyButtons(party: ListedParty) {
  live reference = party.details.reference
  live decision = calls.deciding_on(party)
  var is_editing = false

  <button
    class="ghost icon"
    aria-label="Edit {@reference}"
    data-tip="Edit"
    on.click={@is_editing = true}
  >
    <Icon name={icons.pencil}/>
  </button>
  <button
    class="ghost icon"
    aria-label="Remove {@reference}"
    data-tip="Remove"
    on.click={
      if await dialog.confirm(
        "Take {isolated(@reference)} off the list?",
        accept: "Remove party",
        is_destructive: true,
      ) {
        await Server.parties.remove(@decision.seen)
      }
    }
  >
    <Icon name={icons.trash}/>
  </button>
  if @is_editing {
    <PartyEditor party={party} on.close={@is_editing = false}/>
  }
}
