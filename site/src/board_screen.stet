// The board, which is the first screen.
import icons { Icon }
import ../../share/laundry { Kind }
import ../../src/account
import ../../src/board { Board }
import ./answer { Answer }
import ./dryer_line { DryerLine }
import ./layout { Shell }
import ./machine_tile { MachineTile }
import ./prompts { OpenPrompt }
import ./uncollected { Uncollected }

view BoardScreen() at "/" in Shell {
  live shown = await Server.board.current()
  live me = await Server.account.me()

  if @shown.machines.is_empty() {
    <h1>"Will a dryer be free?"</h1>
    <div class="empty">
      <p>"No machines have been listed yet."</p>
      if @me.is_superintendent {
        <a class="button primary" href="/machines">"List the machines"</a>
      }
    </div>
  } else {
    <Answer shown={@shown}/>
    <Uncollected shown={@shown}/>
    <div class="columns machines">
      for kind in Kind.all { <MachineGroup kind={kind} shown={@shown}/> }
    </div>
    <div class="row">
      <button class="ghost end" on.click={prompts.open(:report)}>
        <Icon name={icons.wrench}/>"Report a problem"
      </button>
    </div>
    if not @shown.room.dryers.is_empty() { <DryerLine shown={@shown}/> }
  }
  <OpenPrompt shown={@shown}/>
}

view MachineGroup(kind: Kind, shown: Board) {
  <div class="stack">
    <h2>"{kind.label}s"</h2>
    <ul class="tiles">
      for machine in shown.machines if machine.kind == kind {
        <MachineTile machine={machine} shown={shown}/>
      }
    </ul>
  </div>
}
