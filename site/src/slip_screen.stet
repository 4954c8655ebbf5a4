// A slip to print, for the guests to show the taxi driver and the other hotel's desk.
import icons { Icon }
import locale
import ../../src/slips
import ./layout { Shell }
import ./parts { PhoneNumber, rooms_text }

view SlipScreen(id: Text) at "/slips/{id}" in Shell {
  live placement = await Server.slips.for_placement(id)
  live need = @placement.party.need

  <title>"Guest slip"</title>
  <header class="screen-only">
    <hgroup><h1>"Guest slip"</h1><p>"Hand this to the party with their taxi."</p></hgroup>
    <a class="button" href="/overflow">"Back"</a>
    <button class="primary" on.click={Window.print()}><Icon name={icons.printer}/>"Print"</button>
  </header>
  <article class="card stack slip">
    <Icon name={icons.moon_star}/>
    <p>"Tonight you're staying at"</p>
    <h2><bdi>{@placement.receiver.name}</bdi></h2>
    <address>
      <p><bdi>{@placement.receiver.address}</bdi></p>
      <p><PhoneNumber number={@placement.receiver.phone}/></p>
    </address>
    <dl>
      <div><dt>"Reference"</dt><dd><bdi>{@placement.party.reference}</bdi></dd></div>
      <div><dt>"Night of"</dt><dd>{locale.date(@placement.night)}</dd></div>
      <div>
        <dt>"Held for you"</dt>
        <dd>
          {rooms_text(@need.rooms)} if @need.step_free > 0 { ", {@need.step_free} step-free" }
        </dd>
      </div>
      <div><dt>"Arranged by"</dt><dd><bdi>{@placement.sender.name}</bdi></dd></div>
    </dl>
    <p>
      "We're sorry to have moved you. Please show this at the front desk when you arrive. "
      "If anything is amiss, call us on " <PhoneNumber number={@placement.sender.phone}/> "."
    </p>
  </article>
}
