// Checking a load into a machine.
import editing { Draft }
import widgets/dialog { Dialog }
import ../../share/laundry { Kind, Minutes, Terms }
import ../../src/board { Board, ShownMachine }
import ../../src/loads
import ./layout { Field, FormButtons }

pub view CheckInDialog(machine: ShownMachine, shown: Board, on.close) {
  var minutes: Minutes? = machine.usual_minutes
  var terms = Draft.of(usual_terms(machine.kind, shown))

  <Dialog aria-label="Check in a load" on.close={on.close()}>
    <form
      edits={edit @terms}
      key={machine.id}
      on.submit={
        _ = await Server.loads.check_in(machine.id, form)
        on.close()
      }
    >
      <h2>"Check in to {machine.name}"</h2>
      <Field label="Minutes on the machine" name="minutes" inputmode="numeric" value={edit @minutes} required/>
      <TermsFields kind={machine.kind} terms={edit @terms}/>
      <FormButtons accept="Start the timer" on.cancel={on.close()}/>
    </form>
  </Dialog>
}

// Permission starts out withheld, since it's the owner's to give.
fn usual_terms(kind: Kind, shown: Board) -> Terms {
  dryer = shown.machines.first_where(machine => machine.kind is :dryer)
  Terms { may_move: false, dry_minutes: if kind is :washer { dryer?.usual_minutes } else { none }, note: "" }
}

pub view TermsFields(kind: Kind, edit terms: Draft<Terms>) {
  if kind is :washer {
    <label><input type="checkbox" role="switch" checked={edit @terms.dry_minutes}/>"It will need a dryer"</label>
    if @terms.dry_minutes.is_on() {
      <Field label="Minutes in the dryer" inputmode="numeric" value={edit @terms.dry_minutes} required/>
    }
  }
  <div>
    <label><input type="checkbox" role="switch" checked={edit @terms.may_move}/>"Others may move it"</label>
    <small class="muted">"Only once it has finished, and the board will say where it went."</small>
  </div>
  <Field label="A note for neighbors" placeholder="Optional, such as “Use the blue basket”" value={edit @terms.note}/>
}
