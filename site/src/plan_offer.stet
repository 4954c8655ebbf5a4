// A plan that places more parties than the suggestions do, and the dialog that requests a plan.
import widgets/dialog
import ../../share/direction { isolated }
import ../../share/rooms { Money }
import ../../src/overflow { Overflow }
import ../../src/placements { Quote }
import ../../src/plans
import ../../src/suggestions { ToPlace }
import ./parts { Cost, MoneyText, OfferedHotel, PartySummary }

pub view PlanOffer(tonight: Overflow, on.choose: List<ToPlace>) {
  match tonight.fuller {
    :found(plan) => <FullerPlan plan={plan} tonight={tonight} on.choose={on.choose(plan)}/>
    :impossible => <p class="alert no-plan">"No rearranging would place more parties."</p>
    :none_found => <p class="alert no-plan">"No plan that places more parties was found."</p>
    :all_placed => {}
  }
}

view FullerPlan(plan: List<ToPlace>, tonight: Overflow, on.choose) {
  live currency = tonight.city.currency
  live left_out =
    plan.filter(it => it.suggested is none).map(it => isolated(it.party.details.reference))
  live gained = tonight.to_place.count(it => it.suggested is none) - @left_out.size

  <section class="card stack fuller">
    <h2>"A plan that places {@gained.with_noun("more party", "more parties")}"</h2>
    <ul class="list plan">
      for turn, item in plan key item.party.id {
        <PlanLine item={item} currency={@currency} mark={mark(item, tonight.to_place[turn])}/>
      }
    </ul>
    if not @left_out.is_empty() {
      <p class="danger left-out">"Still left out: {@left_out.join(", ")}"</p>
    }
    <footer class="row">
      <p class="total">
        <b>"Total " <MoneyText of={total_of(plan)} currency={@currency}/></b>
        <small>
          <Difference extra={total_of(plan) - total_of(tonight.to_place)} currency={@currency}/>
        </small>
      </p>
      <button class="primary" on.click={on.choose()}>"Request this plan"</button>
    </footer>
  </section>
}

// A copy of all that the dialog shows and sends, so that none of it changes while it's read.
pub data ChosenPlan { sender_id: Text, currency: Text, plan: List<ToPlace> }

pub view PlanDialog(chosen: ChosenPlan, on.close) {
  live quotes = chosen.plan.filter_map(item => item.suggested.map(listing => Quote {
    party: item.party,
    hotel_id: listing.hotel_id,
    price: listing.posting.price,
    currency: chosen.currency,
  }))

  <dialog.Dialog class="chosen-plan" aria-label="Request a plan" on.close={on.close()}>
    <form
      on.submit={
        await Server.plans.request(chosen.sender_id, @quotes)
        on.close()
      }
    >
      <h2>"Request rooms for {@quotes.size.with_noun("party", "parties")}?"</h2>
      <ul class="list plan" tabindex="0" aria-label="Parties and hotels">
        for item in chosen.plan key item.party.id {
          <PlanLine item={item} currency={chosen.currency}/>
        }
      </ul>
      <p class="total">
        <b>"Total " <MoneyText of={total_of(chosen.plan)} currency={chosen.currency}/></b>
        <small>
          "Each request is answered on its own, and holds no rooms until it's confirmed."
        </small>
      </p>
      <footer>
        <button type="button" on.click={on.close()}>"Go back"</button>
        <button class="primary">"Send requests"</button>
      </footer>
    </form>
  </dialog.Dialog>
}

// Draws nothing for a party that has no hotel.
view PlanLine(item: ToPlace, currency: Str, mark: Text? = none) {
  if item.suggested is some(listing) {
    <li>
      <PartySummary details={item.party.details}/>
      <OfferedHotel listing={listing}>
        if mark is some(words) { <small class="mark">{words}</small> }
      </OfferedHotel>
      <Cost price={listing.posting.price} need={item.party.details.need} currency={currency}/>
    </li>
  }
}

fn mark(planned: ToPlace, suggestion: ToPlace) -> Text? {
  before = suggestion.suggested else return "Newly placed"
  if planned.suggested?.hotel_id == before.hotel_id { return none }
  "Moved from {isolated(before.hotel.name)}"
}

pub fn total_of(plan: [ToPlace]) -> Money {
  plan.filter_map(it => it.suggested?.posting.price.total_for(it.party.details.need)).sum(it => it)
}

// Rearranging can save money, since largest first isn't always the cheapest.
view Difference(extra: Money, currency: Str) {
  if extra == 0 {
    "The same as the suggestions"
  } else {
    <MoneyText of={extra.abs()} currency={currency}/>
    " {if extra > 0 { "more" } else { "less" }} than the suggestions"
  }
}
