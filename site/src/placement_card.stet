// A placement's card, which shows each desk the other hotel and its own next steps.
import locale
import ../../share/city { City }
import ../../share/status { Side, Status }
import ../../src/shown_placements { ShownPlacement, ShownStep }
import ./parts { Cost, HotelLine, PartySummary, PhoneLink, UnattendedMark, quoted }
import ./placement_buttons { PlacementButtons }

// A placement is marked if its receiving hotel's id is in `unattended`.
pub view PlacementList(
  shown: [ShownPlacement],
  side: Side,
  city: City,
  unattended: List<Text> = [],
) {
  <ul class="cards">
    for placement in shown {
      <PlacementCard
        placement={placement}
        side={side}
        city={city}
        is_unattended={unattended.has(placement.receiver_id)}
      />
    }
  </ul>
}

view PlacementCard(placement: ShownPlacement, side: Side, city: City, is_unattended: Bool) {
  live other = if side is :sender { placement.receiver } else { placement.sender }

  <li class="card party {placement.status.name}" tabindex="-1">
    <header>
      <PartySummary details={placement.party}/>
      <span class="status {tone(placement.status)}">{label(placement.status)}</span>
    </header>
    if placement.shortage is some(shortage) {
      <p class="remark danger"><bdi>{placement.receiver.name}</bdi> " now has {shortage}."</p>
    }
    if side is :receiver and placement.status.holds_rooms() and placement.extra_step_free > 0 {
      extra = placement.extra_step_free.with_noun("step-free room", "step-free rooms")
      <p class="remark">"Takes {extra} beyond its needs, since our ordinary rooms had gone."</p>
    }
    <div class="destination">
      <HotelLine hotel={@other}>
        <small>
          if side is :sender { "Receiving desk: " } else { "Sending desk: " } <PhoneLink
            hotel={@other}
          />
        </small>
        if is_unattended { <UnattendedMark/> }
      </HotelLine>
      <Cost price={placement.price} need={placement.party.need} currency={city.currency}/>
      <PlacementButtons placement={placement} side={side}/>
    </div>
    <History steps={placement.history} time_zone={city.time_zone}/>
  </li>
}

view History(steps: [ShownStep], time_zone: Str) {
  <ol class="history">
    for i, step in steps key i {
      at = locale.moment_time(step.at, zone: time_zone)
      <li>
        "{label(step.status)} by " <bdi>{step.name}</bdi> " at {at}" <b>{quoted(step.message)}</b>
      </li>
    }
  </ol>
}

table label(status: Status) -> Str {
  :requested => "Requested"
  :confirmed => "Confirmed"
  :arrived   => "Checked in"
  :declined  => "Declined"
  :withdrawn => "Withdrawn"
  :canceled  => "Canceled"
}

table tone(status: Status) -> Literal {
  :requested             => "warning"
  :confirmed or :arrived => "success"
  else                   => "muted"
}
