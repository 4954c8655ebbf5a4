// The receiving desk's screen.
import ../../src/offers
import ./layout { Shell }
import ./parts { NightHeading }
import ./posting_form { PostingForm }

view RoomsScreen() at "/rooms" in Shell {
  live ours = await Server.offers.ours()

  <NightHeading title="Our spare rooms" night={@ours.night}/>
  <div class="with-aside">
    <PostingForm ours={@ours}/>
  </div>
}
