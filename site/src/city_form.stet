// The form for the city's time zone and currency.
import editing { Draft }
import text_search
import widgets/combobox
import widgets/toasts
import ../../share/city { City }
import ../../src/city_settings
import ./parts { Field }

pub view CityForm(saved: City) {
  var draft = Draft.of(saved)
  live zones = Server.city_settings.time_zones()
  live typed = @draft.time_zone.text()
  live matches =
    (@zones else []).filter(name => text_search.contains(name, @typed.replace(" ", "_")))

  <form
    class="card"
    edits={edit @draft}
    key={1}
    on.submit={
      await Server.city_settings.update(form)
      toasts.show("The city's settings are saved.", kind: :success)
    }
  >
    <h2>"The city"</h2>
    <p class="muted">
      "Set these first. The board starts afresh at six each morning in this time zone, and every price is in this currency."
    </p>
    <div>
      <label>
        "Time zone"
        <combobox.Combobox
          text={@typed}
          options={@matches}
          form-part={edit @draft.time_zone}
          on.input={@draft.time_zone.set(value)}
          on.pick={@draft.time_zone.set(value)}
        >
          view row(name) { {name} }
        </combobox.Combobox>
      </label>
    </div>
    <Field label="Currency" value={edit @draft.currency} required/>
    <button>"Save settings"</button>
  </form>
}
