// The board, which is the first screen.
import ../../src/machines
import ./layout { Shell }

view BoardScreen() at "/" in Shell {
  live listed = await Server.machines.list()

  <h1>"The laundry room"</h1>
  <ul class="list">
    for machine in @listed { <li>{machine.details.name}</li> }
  </ul>
}
