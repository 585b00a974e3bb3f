// The board's dialogs. They're drawn apart from the tile or row that opens them, since someone
// else's change can take that away while a person is typing.
import widgets/dialog { Dialog }
import ../../share/laundry { LoadAction }
import ../../src/board { Board }
import ./check_in_dialog { CheckInDialog }
import ./load_dialogs { LoadDialog }
import ./load_parts { find_load }
import ./report_dialog { ReportDialog }

// `dryer_id` is for someone who has already chosen the dryer to move a load to.
pub type Prompt =
  | report
  | check_in(machine_id: Text)
  | load(load_id: Text, wanted: LoadAction, dryer_id: Text?)

var current: Prompt? = none

pub fn open(prompt: Prompt) { @current = prompt }
fn close() { @current = none }

pub view OpenPrompt(shown: Board) {
  match @current {
    none => {}
    some(:report) => <ReportDialog machines={shown.machines} on.close={close()}/>
    some(:check_in(id)) => if shown.machines.first_where(it => it.id == id) is some(machine) {
      <CheckInDialog key={id} machine={machine} shown={shown} on.close={close()}/>
    } else {
      <Gone reason="That machine has been removed."/>
    }
    some(:load(id, wanted, dryer_id)) => if find_load(id, shown.loads) is some(load) {
      <LoadDialog
        key={id}
        load={load}
        wanted={wanted}
        dryer_id={dryer_id}
        shown={shown}
        on.close={close()}
      />
    } else if wanted is not :collect {
      <Gone reason="That load has already been collected."/>
    }
  }
}

view Gone(reason: Str) {
  <Dialog aria-label={reason} on.close={close()}>
    <div class="stack">
      <p>{reason}</p>
      <button on.click={close()}>"OK"</button>
    </div>
  </Dialog>
}
