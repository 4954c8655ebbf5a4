// The sending desk's screen.
import ../../src/overflow
import ./layout { Shell }
import ./parts { NightHeading }
import ./party_card { PartyCard }
import ./party_forms { NewPartyForm }

view OverflowScreen() at "/overflow" in Shell {
  live tonight = await Server.overflow.tonight()

  <NightHeading title="Our overflow" night={@tonight.night}/>
  <div class="with-aside">
    <section class="stack to-place">
      <h2>"To place"</h2>
      if @tonight.to_place.is_empty() { <p class="empty">"Nobody is waiting for a hotel."</p> }
      <ul class="cards">
        for item in @tonight.to_place key item.party.id {
          <PartyCard item={item} tonight={@tonight}/>
        }
      </ul>
    </section>
    <NewPartyForm night={@tonight.night}/>
  </div>
}
