// The first screen, which has every hotel's spare rooms for tonight.
import ./layout { Shell }

view BoardScreen() at "/" in Shell {
  <h1>"Tonight's board"</h1>
  <p class="empty">"No hotel has posted rooms for tonight yet."</p>
}
