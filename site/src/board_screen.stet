// The board, which is the first screen.
import ../../src/machines
import ./layout { Layout }

view BoardScreen() at "/" in Layout {
  live listed = await Server.machines.list()

  <header>
    <h1>"The laundry room"</h1>
    <button on.click={Server.sign_out("/")}>"Sign out"</button>
  </header>
  <ul class="list">
    for machine in @listed { <li>{machine.details.name}</li> }
  </ul>
}
