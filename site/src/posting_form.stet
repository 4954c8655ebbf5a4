// The form in which a desk posts tonight's spare rooms, and later updates them.
import editing { Draft }
import widgets/toasts
import ../../src/offers { OurRooms }
import ./parts { Field }

pub view PostingForm(ours: OurRooms) {
  var draft = Draft.of(ours.posting)

  <form
    id="posting"
    class="card"
    edits={edit @draft}
    key="{ours.hotel_id} {ours.night}"
    on.submit={
      await Server.offers.post(ours.hotel_id, ours.night, form)
      toasts.show("Your posting is on the board.", kind: :success)
    }
  >
    <h2>"Tonight's posting"</h2>
    if ours.received.any(it => it.status.holds_rooms()) {
      <p class="muted">"Count the rooms that you've already confirmed too."</p>
    }
    <div class="pair">
      <Field label="Spare rooms" type="number" min="0" value={edit @draft.rooms} required/>
      <Field
        label="Of those, step-free"
        type="number"
        min="0"
        value={edit @draft.step_free}
        required
      />
    </div>
    <Field
      label="Rate per room ({ours.city.currency})"
      inputmode="decimal"
      value={edit @draft.price.rate}
      required
    />
    <Field
      label="Taxi from the center ({ours.city.currency})"
      inputmode="decimal"
      value={edit @draft.price.taxi_fare}
      required
    />
    <Field label="Note for other desks" placeholder="Optional" value={edit @draft.note}/>
    <button class.primary={ours.posting is none}>
      if ours.posting is none { "Post rooms" } else { "Update posting" }
    </button>
  </form>
}
