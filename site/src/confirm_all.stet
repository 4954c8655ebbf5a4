// The dialog that confirms all of the waiting requests, and what the clerk is told afterward.
import widgets/dialog
import widgets/toasts
import ../../share/direction { isolated }
import ../../share/rooms { Money, Note, Price, Space }
import ../../src/confirmations { Outcome }
import ../../src/shown_placements { ShownPlacement }
import ./parts { Field, HotelLine, MoneyText, PartySummary, rooms_text }

// A copy of all that the dialog shows and sends, so that none of it changes while it's read.
pub data WaitingList { hotel_id: Text, currency: Text, left: Space, requests: List<ShownPlacement> }

pub view ConfirmAllDialog(list: WaitingList, on.close) {
  live asked = Space {
    rooms: list.requests.sum(it => it.party.need.rooms),
    step_free: list.requests.sum(it => it.party.need.step_free),
  }

  live charges = list.requests.sum(room_charge)

  fn accept(message: Note) {
    requests = copy list.requests
    ids = requests.map(it => it.id)
    outcomes = await Server.confirmations.confirm_all(list.hotel_id, ids, message)

    // A toast outlasts this screen, which the clerk may have left by now.
    kind: toasts.Kind = if outcomes.all(it => it is :confirmed) { :success } else { :warning }
    toasts.show(report(requests, outcomes), kind: kind, duration: 0s)
    on.close()  // If this list has gone, that does nothing, and so can't close a newer one.
  }

  <dialog.Dialog class="waiting-list" aria-label="Confirm all the requests" on.close={on.close()}>
    // allow(unchecked-edit): the message starts blank, and replaces nothing.
    <form on.submit={await accept(form)}>
      // The focus starts here, so that a long list opens at its top.
      <h2 tabindex="-1" autofocus>"Confirm {list.requests.size} requests?"</h2>
      <ul class="list plan">
        for request in list.requests {
          <li>
            <PartySummary details={request.party}/>
            <HotelLine hotel={request.sender}></HotelLine>
            <span class="cost">
              <b><MoneyText of={room_charge(request)} currency={list.currency}/></b>
            </span>
          </li>
        }
      </ul>
      <p class="total">
        <b>
          "Total {rooms_text(@asked.rooms)}, " <MoneyText of={@charges} currency={list.currency}/>
        </b>
        <small>"Room charges, without taxis. After this, only a sending desk can cancel."</small>
      </p>
      if not list.left.holds(@asked) {
        <p class="alert warning">
          "These don't all fit, since we have {rooms_text(list.left.rooms)} left,"
          " {list.left.step_free} step-free. They're taken in this order, and any that doesn't fit"
          " stays waiting."
        </p>
      }
      <Field
        label="Message for every sending desk"
        name="message"
        placeholder="Optional"
        autocomplete="off"
      />
      <footer>
        <button type="button" on.click={on.close()}>"Go back"</button>
        <button class="primary">"Confirm requests"</button>
      </footer>
    </form>
  </dialog.Dialog>
}

fn room_charge(request: ShownPlacement) -> Money { request.price.rate * request.party.need.rooms }

// Has a line for each request that wasn't confirmed. Two hotels may use the same reference.
fn report(requests: [ShownPlacement], outcomes: [Outcome]) -> Text {
  confirmed = outcomes.count(it => it is :confirmed)
  var text = "You confirmed {confirmed.with_noun("request", "requests")}."
  for i, request in requests {
    reason = why_not(outcomes[i]) else continue
    line = "{isolated(request.party.reference)} from {isolated(request.sender.name)} {reason}."
    text.add("\n" + line.replace("\n", " "))  // so that a sender can't add a line of its own
  }

  text
}

fn why_not(outcome: Outcome) -> Str? {
  match outcome {
    :confirmed => none
    :too_few_rooms => "was left waiting, since too few rooms were left"
    :too_few_step_free => "was left waiting, since too few step-free rooms were left"
    :already(:withdrawn) => "had been withdrawn"
    :already(:declined) => "had been declined"
    :already(:confirmed) => "had already been confirmed"
    :already(:arrived) => "had already been confirmed and checked in"
    :already(:canceled) => "had been confirmed and then canceled"
    :already(:requested) => panic("a request that's waiting is confirmed, or doesn't fit")
  }
}
