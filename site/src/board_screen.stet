// The board, which is the first screen.
import ../../src/board
import ./layout { Shell }

view BoardScreen() at "/" in Shell {
  live shown = await Server.board.current()

  <h1>"The laundry room"</h1>
  <ul class="list">
    for machine in @shown.machines { <li>{machine.name}</li> }
  </ul>
}
