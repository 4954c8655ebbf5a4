// The first screen, which has every hotel's spare rooms for tonight.
import ../../src/account
import ./layout { Shell }

view BoardScreen() at "/" in Shell {
  live me = await Server.account.me()

  if @me.hotel_name is none and not @me.is_coordinator {
    <NotAtADesk/>
  } else {
    <h1>"Tonight's board"</h1>
    <p class="empty">"No hotel has posted rooms for tonight yet."</p>
  }
}

view NotAtADesk() {
  <h1>"You aren't at a desk yet"</h1>
  <p>
    "Ask the board's coordinator to put you at your hotel's desk. Tonight's rooms will appear here as soon as they have."
  </p>
}
