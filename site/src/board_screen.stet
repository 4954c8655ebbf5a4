// The first screen, which has every hotel's spare rooms for tonight.
import ../../src/board { Board }
import ../../src/hotels { ListedHotel }
import ./board_table { BoardTable }
import ./layout { Shell }
import ./parts { NightHeading, PhoneLink, Stat, money_text, rooms_text }

view BoardScreen() at "/" in Shell {
  live found = await Server.board.tonight()

  if @found is some(tonight) {
    <header>
      <NightHeading title="Tonight's board" night={tonight.night}/>
      if tonight.our_hotel_id is not none {
        <a class="button" href="/rooms">"Post spare rooms"</a>
        <a class="button primary" href="/overflow">"Place a party"</a>
      }
    </header>
    <Totals tonight={tonight}/>
    <BoardTable tonight={tonight}/>
    silent = tonight.not_posted.filter(it => it.id != tonight.our_hotel_id)
    if not silent.is_empty() { <NotPosted silent={silent}/> }
  } else {
    <NotAtADesk/>
  }
}

view Totals(tonight: Board) {
  live open = tonight.listings.filter(it => it.left.rooms > 0)
  live lowest_rate = @open.map(it => it.posting.price.rate).min()

  <dl class="stats">
    <Stat label="Rooms left in town" figure="{@open.sum(it => it.left.rooms)}"/>
    <Stat label="Step-free among them" figure="{@open.sum(it => it.left.step_free)}"/>
    <Stat
      label="Most under one roof"
      figure={rooms_text(@open.map(it => it.left.rooms).max() else 0)}
    />
    <Stat
      label="Lowest rate"
      figure={@lowest_rate.map(rate => money_text(rate, tonight.city.currency)) else "–"}
    />
  </dl>
}

view NotPosted(silent: [ListedHotel]) {
  <div class="stack not-posted">
    <hgroup>
      <h2>"Nothing posted yet"</h2><p>"If the board runs short, these may be worth a call."</p>
    </hgroup>
    <div class="row">
      for listed in silent {
        <p class="card">
          <strong><bdi>{listed.hotel.name}</bdi></strong><PhoneLink hotel={listed.hotel}/>
        </p>
      }
    </div>
  </div>
}

view NotAtADesk() {
  <h1>"You aren't at a desk yet"</h1>
  <p>
    "Ask the board's coordinator to put you at your hotel's desk. Tonight's rooms will appear here as soon as they have."
  </p>
}
