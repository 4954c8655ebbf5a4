// The buttons that take a placement to its next step.
import calls
import widgets/dialog
import ../../share/rooms { Note }
import ../../share/status { Side, Status }
import ../../src/placements { Stage }
import ../../src/shown_placements { ShownPlacement }
import ./parts { Field, PartySummary }

table Move | to: Status | verb: Str  | title: Str         | effect: Str {
  confirm  | :confirmed | "Confirm"  | "Confirm rooms"    | "After this, only the sending desk can cancel."
  decline  | :declined  | "Decline"  | "Decline request"  | "Their desk will look for another hotel."
  check_in | :arrived   | "Check in" | "Check party in"   | "Their desk will see that the guests have arrived."
  withdraw | :withdrawn | "Withdraw" | "Withdraw request" | "The party goes back on your list."
  cancel   | :canceled  | "Cancel"   | "Cancel placement" | "The rooms are released, and the party goes back on your list."
}

pub view PlacementButtons(placement: ShownPlacement, side: Side) {
  live decision = calls.deciding_on(Stage { id: placement.id, status: placement.status })
  live moves = Move.all.filter(it => placement.status.can_become(it.to) and it.to.set_by() == side)
  var chosen: Move? = none

  <div class="row">
    for move in @moves.reversed() key move {
      <button
        class.primary={move is :confirm}
        disabled={move is :confirm and placement.shortage is not none}
        aria-label="{move.verb} {placement.party.reference}"
        on.click={@chosen = move}
      >
        {move.verb}
      </button>
    }
    if side is :sender and placement.status is :confirmed {
      <a
        class="button"
        href="/slips/{placement.id}"
        aria-label="Guest slip for {placement.party.reference}"
      >
        "Guest slip"
      </a>
    }
  </div>
  if @chosen is some(move) {
    <MoveDialog
      placement={placement}
      move={move}
      on.close={@chosen = none}
      on.send={
        await Server.placements.move_to(@decision.seen, move.to, value)
        if @chosen == move { @chosen = none }
      }
    />
  }
}

// No step can be undone, and cards shift as other desks act, so each step is asked about first.
view MoveDialog(placement: ShownPlacement, move: Move, on.close, on.send: Note) {
  fn send(message: Note) { await on.send(message) }

  <dialog.Dialog aria-label="Are you sure?" on.close={on.close()}>
    // allow(unchecked-edit): the message starts blank, and replaces nothing.
    <form on.submit={await send(form)}>
      <h2>"{move.title}?"</h2>
      <PartySummary details={placement.party}/>
      <p>
        "From "
        <bdi>{placement.sender.name}</bdi>
        " to "
        <bdi>{placement.receiver.name}</bdi>
        ". {move.effect}"
      </p>
      <Field
        label="Message for the other desk"
        name="message"
        placeholder="Optional"
        autocomplete="off"
      />
      <footer>
        <button type="button" on.click={on.close()}>"Go back"</button>
        <button class={if move.to.stands() { "primary" } else { "danger" }}>
          {move.title}
        </button>
      </footer>
    </form>
  </dialog.Dialog>
}
