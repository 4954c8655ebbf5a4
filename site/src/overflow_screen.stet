// The sending desk's screen.
import ../../share/rooms { Money }
import ../../src/overflow { Overflow }
import ../../src/suggestions { ToPlace }
import ./layout { Shell }
import ./parts { NightHeading, Stat, money_text }
import ./party_card { PartyCard }
import ./party_forms { NewPartyForm }
import ./placement_card { PlacementList }
import ./plan_offer { ChosenPlan, PlanDialog, PlanOffer, total_of }

view OverflowScreen() at "/overflow" in Shell {
  live tonight = await Server.overflow.tonight()
  live asked = @tonight.sent.filter(it => it.status is :requested)
  live placed = @tonight.sent.filter(it => it.status.holds_rooms())
  live unattended = @tonight.other_hotels.filter(it => not it.is_attended).map(it => it.hotel_id)

  // This is here so that its dialog stays, even if the offer or the button that opened it goes.
  var chosen: ChosenPlan? = none

  fn choose(plan: List<ToPlace>) {
    @chosen = ChosenPlan { sender_id: @tonight.hotel_id, currency: @tonight.city.currency, plan }
  }

  <header>
    <NightHeading title="Our overflow" night={@tonight.night}/>
    <a class="button to-aside" href="#new-party">"Add a party"</a>
  </header>
  <dl class="stats">
    <Stat
      label="Rooms to find"
      figure="{@tonight.to_place.sum(it => it.party.details.need.rooms)}"
    />
    <Stat label="Rooms requested" figure="{@asked.sum(it => it.party.need.rooms)}"/>
    <Stat label="Rooms confirmed" figure="{@placed.sum(it => it.party.need.rooms)}"/>
    <Stat
      label="Cost, with suggestions"
      figure={money_text(expected_cost(@tonight), @tonight.city.currency)}
    />
  </dl>
  <div class="with-aside">
    <div class="stack lists">
      <PlanOffer tonight={@tonight} on.choose={choose(value)}/>
      <section class="stack to-place">
        <header class="row">
          <h2>"To place, largest first"</h2>
          if @tonight.to_place.count(it => it.suggested is not none) >= 2 {
            <button class="end" on.click={choose(@tonight.to_place)}>"Request all"</button>
          }
        </header>
        if @tonight.to_place.is_empty() { <p class="empty">"Nobody is waiting for a hotel."</p> }
        <ul class="cards">
          for item in @tonight.to_place key item.party.id {
            <PartyCard item={item} tonight={@tonight}/>
          }
        </ul>
      </section>
      if not @asked.is_empty() {
        <section class="stack asked">
          <h2>"Waiting for an answer"</h2>
          <PlacementList
            shown={@asked}
            side={:sender}
            city={@tonight.city}
            unattended={@unattended}
          />
        </section>
      }
      if not @placed.is_empty() {
        <section class="stack placed">
          <h2>"Placed"</h2>
          <PlacementList shown={@placed} side={:sender} city={@tonight.city}/>
        </section>
      }
    </div>
    <NewPartyForm hotel_id={@tonight.hotel_id} night={@tonight.night}/>
  </div>
  if @chosen is some(chosen) { <PlanDialog chosen={chosen} on.close={@chosen = none}/> }
}

// What tonight will cost if every request and suggestion is confirmed.
fn expected_cost(tonight: Overflow) -> Money {
  total_of(tonight.to_place) + tonight.sent.sum(it => it.price.total_for(it.party.need))
}
