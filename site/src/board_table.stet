// The board's table, which has a row for each hotel that has posted.
import fields
import extra/data_table
import widgets/relative_time { RelativeTime }
import ../../share/rooms { Money }
import ../../src/board { Board, Listing }
import ./parts { MoneyText, PhoneLink, UnattendedMark }

// What the columns sort by.
data BoardRow { id: Text, name: Text, rooms: Int, step_free: Int, rate: Money, taxi_fare: Money }

BoardRow is fields.Fields

fn row_for(listing: Listing) -> BoardRow {
  BoardRow {
    id: listing.hotel_id,
    name: listing.hotel.name,
    rooms: listing.left.rooms,
    step_free: listing.left.step_free,
    rate: listing.posting.price.rate,
    taxi_fare: listing.posting.price.taxi_fare,
  }
}

pub view BoardTable(tonight: Board) {
  live columns = [
    data_table.column("name", "Hotel", cell_class: "wrap"),
    data_table.column("rooms", "Rooms left", width: 210),
    data_table.column("step_free", "Step-free", width: 96),
    data_table.column("rate", "Rate", width: 110),
    data_table.column("taxi_fare", "Taxi", width: 100),
  ]
  live table = data_table.table(
    tonight.listings.map(row_for),
    row => row.id,
    @columns,
    default_sort: "rate",
    is_paged: false,
  )

  <data_table.Table
    table={@table}
    label="Spare rooms tonight"
    empty="No hotel has posted rooms for tonight yet."
  >
    view cell(row, field) {
      listing = tonight.listings.first_where(it => it.hotel_id == row.id) else return
      match field {
        "name" => <HotelCell listing={listing} is_ours={row.id == tonight.our_hotel_id}/>
        "rooms" => <div>
          <RoomsLeft left={row.rooms} posted={listing.posting.rooms}/>
          <small class="muted posted-at">
            "Posted " <RelativeTime at={listing.posted_at} is_past={true}/>
          </small>
        </div>
        "step_free" => <span class="figure" class.muted={row.step_free == 0}>
          if row.step_free == 0 { "None" } else { "{row.step_free}" }
        </span>
        "rate" => <span class="figure">
          <MoneyText of={row.rate} currency={tonight.city.currency}/>
        </span>
        else => <span class="figure">
          <MoneyText of={row.taxi_fare} currency={tonight.city.currency}/>
        </span>
      }
    }
  </data_table.Table>
}

view HotelCell(listing: Listing, is_ours: Bool) {
  <div class="hotel-cell">
    <span>
      <strong><bdi>{listing.hotel.name}</bdi></strong> if is_ours {
        <span class="badge primary">"Us"</span>
      }
      if not listing.is_attended { <UnattendedMark/> }
    </span>
    <small class="muted">
      <bdi class="address">{listing.hotel.address}</bdi> " · " <PhoneLink hotel={listing.hotel}/>
    </small>
    if not listing.posting.note.is_blank() { <small>{listing.posting.note}</small> }
  </div>
}

// Any more would make a row too tall.
const max_keys = 60

// Draws a mark for each room, like the keys on a rack behind the desk.
view RoomsLeft(left: Int, posted: Int) {
  <div class="rooms-left">
    if posted <= max_keys {
      <span class="keys" aria-hidden="true">
        for room in 0..posted {
          <i class={if room < left { "free" } else { "taken" }}></i>
        }
      </span>
    }
    <span><b>"{left}"</b><span class="muted">" of {posted}"</span></span>
  </div>
}
