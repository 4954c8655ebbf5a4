// A party that has no hotel yet.
import calls
import icons { Icon }
import widgets/dialog
import ../../share/party { ListedParty }
import ../../src/parties
import ./parts { PartySummary }
import ./party_forms { PartyEditor }

pub view PartyCard(party: ListedParty) {
  <li class="card party" tabindex="-1">
    <header>
      <PartySummary details={party.details}/>
      <PartyButtons party={party}/>
    </header>
  </li>
}

view PartyButtons(party: ListedParty) {
  live reference = party.details.reference
  live decision = calls.deciding_on(party)
  var is_editing = false

  <button class="ghost icon" aria-label="Edit {@reference}" on.click={@is_editing = true}>
    <Icon name={icons.pencil}/>
  </button>
  <button
    class="ghost icon"
    aria-label="Remove {@reference}"
    on.click={
      if await dialog.confirm(
        "Take {@reference} off the list?",
        accept: "Remove party",
        is_destructive: true,
      ) {
        await Server.parties.remove(@decision.seen)
      }
    }
  >
    <Icon name={icons.trash}/>
  </button>
  if @is_editing {
    <PartyEditor party={party} on.close={@is_editing = false}/>
  }
}
