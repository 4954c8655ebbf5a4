// A plan that places more parties than the suggestions do, or word that there's none.
import ../../share/rooms { Money }
import ../../src/overflow { Overflow, ToPlace }
import ./parts { Cost, HotelName, PartySummary, money_text }

pub view PlanOffer(tonight: Overflow) {
  match tonight.fuller {
    :found(plan) => <FullerPlan plan={plan} tonight={tonight}/>
    :impossible => <p class="alert no-plan">"No rearranging would place more parties."</p>
    :none_found => <p class="alert no-plan">"No plan that places more parties was found."</p>
    :all_placed => {}
  }
}

view FullerPlan(plan: List<ToPlace>, tonight: Overflow) {
  live currency = tonight.city.currency
  live left_out = plan.filter(it => it.suggested is none).map(it => it.party.details.reference)
  live gained = tonight.to_place.count(it => it.suggested is none) - @left_out.size

  <section class="card stack fuller">
    <h2>"A plan that places {@gained.with_noun("more party", "more parties")}"</h2>
    <ul class="list plan">
      for turn, item in plan key item.party.id {
        <PlanLine item={item} currency={@currency} mark={mark(item, tonight.to_place[turn])}/>
      }
    </ul>
    if not @left_out.is_empty() {
      <p class="danger left-out">"Still left out: {@left_out.join(", ")}"</p>
    }
    <footer class="row">
      <p class="total">
        <b>"Total {money_text(total_of(plan), @currency)}"</b>
        <small>{difference(total_of(plan) - total_of(tonight.to_place), @currency)}</small>
      </p>
    </footer>
  </section>
}

// Draws nothing for a party that has no hotel.
view PlanLine(item: ToPlace, currency: Str, mark: Text? = none) {
  if item.suggested is some(listing) {
    <li>
      <PartySummary details={item.party.details}/>
      <HotelName hotel={listing.hotel}>
        if mark is some(words) { <small class="mark">{words}</small> }
      </HotelName>
      <Cost price={listing.posting.price} need={item.party.details.need} currency={currency}/>
    </li>
  }
}

fn mark(planned: ToPlace, suggestion: ToPlace) -> Text? {
  before = suggestion.suggested else return "Newly placed"
  if planned.suggested?.hotel_id == before.hotel_id { return none }
  "Moved from {before.hotel.name}"
}

pub fn total_of(plan: [ToPlace]) -> Money {
  plan.filter_map(it => it.suggested?.posting.price.total_for(it.party.details.need)).sum(it => it)
}

// Rearranging can save money, since largest first isn't always the cheapest.
fn difference(extra: Money, currency: Str) -> Text {
  if extra > 0 {
    "{money_text(extra, currency)} more than the suggestions"
  } else if extra < 0 {
    "{money_text(-extra, currency)} less than the suggestions"
  } else {
    "The same as the suggestions"
  }
}
