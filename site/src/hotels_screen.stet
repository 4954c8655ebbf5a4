// Where coordinators keep the list of hotels.
import editing { Draft }
import fields
import icons { Icon }
import extra/data_table
import widgets/dialog
import ../../share/hotel { Hotel }
import ../../src/city_settings
import ../../src/hotels { ListedHotel }
import ./city_form { CityForm }
import ./layout { Shell }
import ./parts { Field, PhoneNumber }

data HotelRow { id: Text, name: Text, address: Text, phone: Text }
HotelRow is fields.Fields

fn row_for(listed: ListedHotel) -> HotelRow {
  Hotel { name, address, phone } = listed.hotel
  HotelRow { id: listed.id, name, address, phone }
}

view HotelsScreen() at "/hotels" in Shell {
  live listed = await Server.hotels.list()
  live city = await Server.city_settings.current()
  var is_adding = false
  var edited_id: Text? = none

  <title>"Hotels"</title>
  <header>
    <hgroup>
      <h1>"Hotels"</h1>
      <p>"Add each hotel that takes part, and then put its clerks at its desk under People."</p>
    </hgroup>
    <button class="primary" on.click={@is_adding = true}>
      <Icon name={icons.plus}/>"Add a hotel"
    </button>
  </header>
  <div class="with-aside">
    <HotelTable listed={@listed} on.choose={@edited_id = value}/>
    <CityForm saved={@city}/>
  </div>
  if @is_adding { <NewHotelDialog on.close={@is_adding = false}/> }
  if @listed.first_where(it => it.id == @edited_id) is some(edited) {
    <HotelEditor listed={edited} on.close={@edited_id = none}/>
  }
}

view HotelTable(listed: [ListedHotel], on.choose: Text) {
  live columns = [
    data_table.column("name", "Hotel", cell_class: "wrap"),
    data_table.column("address", "Street address", cell_class: "wrap"),
    data_table.column("phone", "Phone", sortable: false, cell_class: "wrap"),
    data_table.actions_column("Edit"),
  ]
  live table = data_table.table(listed.map(row_for), row => row.id, @columns, is_paged: false)

  <data_table.Table table={@table} label="Hotels that take part" empty="There are no hotels yet.">
    view cell(row, field) {
      match field {
        "name" => <strong><bdi>{row.name}</bdi></strong>
        "address" => <bdi>{row.address}</bdi>
        "phone" => <PhoneNumber number={row.phone}/>
        else => <button
          class="ghost icon"
          aria-label="Edit {row.name}"
          on.click={on.choose(row.id)}
        >
          <Icon name={icons.pencil}/>
        </button>
      }
    }
  </data_table.Table>
}

view NewHotelDialog(on.close) {
  var draft = Draft<Hotel>.blank()

  <dialog.Dialog aria-label="New hotel" on.close={on.close()}>
    <form
      edits={edit @draft}
      key={1}
      on.submit={
        _ = await Server.hotels.add(form)
        on.close()
      }
    >
      <h2>"New hotel"</h2>
      <HotelFields hotel={edit @draft}/>
      <footer>
        <button type="button" on.click={on.close()}>"Cancel"</button>
        <button class="primary">"Add hotel"</button>
      </footer>
    </form>
  </dialog.Dialog>
}

view HotelEditor(listed: ListedHotel, on.close) {
  var draft = Draft.of(listed.hotel)

  <dialog.Dialog aria-label="Edit hotel" on.close={on.close()}>
    <form
      edits={edit @draft}
      key={listed.id}
      on.submit={
        await Server.hotels.update(listed.id, form)
        on.close()
      }
    >
      <h2>"Edit hotel"</h2>
      <HotelFields hotel={edit @draft}/>
      <footer>
        <button type="button" on.click={on.close()}>"Cancel"</button>
        <button class="primary">"Save hotel"</button>
      </footer>
    </form>
  </dialog.Dialog>
}

view HotelFields(edit hotel: Draft<Hotel>) {
  <Field label="Name" value={edit @hotel.name} required/>
  <Field label="Address" value={edit @hotel.address} required/>
  <Field label="Front desk phone" type="tel" value={edit @hotel.phone} required/>
}
