// The forms that list a party and correct one.
import editing { Draft }
import time { Date }
import widgets/dialog
import ../../share/party { ListedParty, PartyDetails }
import ../../src/parties
import ./parts { Field }

pub view NewPartyForm(hotel_id: Str, night: Date) {
  var draft = Draft<PartyDetails>.blank()

  <form
    id="new-party"
    class="card"
    edits={edit @draft}
    key={hotel_id}
    on.submit={
      _ = await Server.parties.add(hotel_id, night, form)
      form.reset()
    }
  >
    <h2>"A party to move"</h2>
    <PartyFields details={edit @draft}/>
    <button>"Add party"</button>
  </form>
}

pub view PartyEditor(party: ListedParty, on.close) {
  var draft = Draft.of(party.details)

  <dialog.Dialog aria-label="Edit party" on.close={on.close()}>
    <form
      edits={edit @draft}
      key={party.id}
      on.submit={
        await Server.parties.update(party.id, form)
        on.close()
      }
    >
      <h2>"Edit party"</h2>
      <PartyFields details={edit @draft}/>
      <footer>
        <button type="button" on.click={on.close()}>"Cancel"</button>
        <button class="primary">"Save party"</button>
      </footer>
    </form>
  </dialog.Dialog>
}

view PartyFields(edit details: Draft<PartyDetails>) {
  <Field label="Booking reference" autocomplete="off" value={edit @details.reference} required/>
  <div class="pair">
    <Field label="Rooms" type="number" min="1" value={edit @details.need.rooms} required/>
    <Field
      label="Of those, step-free"
      type="number"
      min="0"
      value={edit @details.need.step_free}
      required
    />
  </div>
  <Field
    label="Note for the other desk"
    placeholder="Optional, such as a crib"
    value={edit @details.note}
  />
}
