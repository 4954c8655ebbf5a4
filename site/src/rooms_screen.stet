// The receiving desk's screen.
import ../../src/offers { OurRooms }
import ./confirm_all { ConfirmAllDialog, WaitingList }
import ./layout { Shell }
import ./parts { NightHeading, Stat }
import ./placement_card { PlacementList }
import ./posting_form { PostingForm }

view RoomsScreen() at "/rooms" in Shell {
  live ours = await Server.offers.ours()
  live requests = @ours.received.filter(it => it.status is :requested)
  live coming = @ours.received.filter(it => it.status.holds_rooms())
  live ended = @ours.received.filter(it => not it.status.stands())

  // This is here so that its dialog stays, even if the button that opened it goes.
  var opened: WaitingList? = none

  fn open_list() {
    @opened = WaitingList {
      hotel_id: @ours.hotel_id,
      currency: @ours.city.currency,
      left: @ours.left,
      requests: @requests.sorted_by(it => it.party.need.takes_any_room()),
    }
  }

  <header>
    <NightHeading title="Our spare rooms" night={@ours.night}/>
    <a class="button to-aside" href="#posting">"Go to our posting"</a>
  </header>
  <dl class="stats">
    <Stat label="Rooms left" figure="{@ours.left.rooms}"/>
    <Stat label="Step-free among them" figure="{@ours.left.step_free}"/>
    <Stat label="Rooms asked for" figure="{@requests.sum(it => it.party.need.rooms)}"/>
    <Stat label="Rooms confirmed" figure="{@coming.sum(it => it.party.need.rooms)}"/>
  </dl>
  <div class="with-aside">
    <div class="stack lists">
      <section class="stack requests">
        <header class="row">
          <h2>"Waiting for our answer"</h2>
          if @requests.size >= 2 {
            <button class="end" on.click={open_list()}>"Confirm all"</button>
          }
        </header>
        if @ours.posting is none {
          <p class="empty">"Post tonight's spare rooms, and other desks can ask for them."</p>
        } else if @requests.is_empty() {
          <p class="empty">"No desk is waiting. New requests appear here by themselves."</p>
        }
        <PlacementList shown={@requests} side={:receiver} city={@ours.city}/>
      </section>
      if not @coming.is_empty() {
        <section class="stack coming">
          <h2>"Staying with us"</h2>
          <PlacementList shown={@coming} side={:receiver} city={@ours.city}/>
        </section>
      }
      if not @ended.is_empty() {
        <section class="stack ended">
          <h2>"Not coming"</h2>
          <PlacementList shown={@ended} side={:receiver} city={@ours.city}/>
        </section>
      }
    </div>
    <PostingForm ours={@ours}/>
  </div>
  if @opened is some(list) {
    <ConfirmAllDialog list={list} on.close={@opened = none}/>
  }
}
