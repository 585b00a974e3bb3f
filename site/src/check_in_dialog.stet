// Checking a load into a machine.
import editing { Draft }
import widgets/dialog { Dialog }
import ../../share/laundry { Kind, Minutes, Terms }
import ../../src/board { Board, ShownLoad, ShownMachine }
import ../../src/loads
import ./answer { ShortAnswer }
import ./layout { Field, FormButtons }
import ./load_parts { HeldFor, holder_of, is_held_for_another, title_of }
import ./prompts

pub view CheckInDialog(machine: ShownMachine, shown: Board, on.close) {
  var minutes: Minutes? = machine.usual_minutes
  var terms =
    Draft<Terms>.blank().preset((edit draft) => draft.set(usual_terms(machine.kind, shown)))

  <Dialog aria-label="Check in a load" on.close={on.close()}>
    <form
      edits={edit @terms}
      key={machine.id}
      on.submit={
        _ = await Server.loads.check_in(machine.id, form)
        on.close()
      }
    >
      <h2>"Check in to {machine.name}"</h2>
      if machine.kind is :dryer { <WetLoadReminders dryer_id={machine.id} shown={shown}/> }
      <Field
        label="Minutes on the machine"
        name="minutes"
        inputmode="numeric"
        value={edit @minutes}
        required
      />
      <TermsFields kind={machine.kind} terms={edit @terms}/>
      if @terms.dry_minutes.is_on() and @minutes is some(minutes) {
        <ShortAnswer room={shown.room} minutes={minutes}/>
      }
      <FormButtons accept="Start the timer" on.cancel={on.close()}/>
    </form>
  </Dialog>
}

// Checking in your own wash as a new load would leave it holding its washer and its place in line.
view WetLoadReminders(dryer_id: Str, shown: Board) {
  live washed = shown.loads.filter(
    load => load.is_mine and load.ends <= shown.now and wants_a_dryer(load, shown)
  )

  // A hold may have begun since this form was opened.
  if holder_of(dryer_id, shown) is some(holder) {
    <p class="alert warning"><HeldFor load={holder}/></p>
  }
  for load in @washed if not is_held_for_another(dryer_id, load, shown) {
    <p class="alert">
      <span>
        "{title_of(load)} is waiting for a dryer. "
        <button type="button" class="link" on.click={prompts.open(:load(load.id, :dry, dryer_id))}>
          "Move that one instead"
        </button>
      </span>
    </p>
  }
}

fn wants_a_dryer(load: ShownLoad, shown: Board) -> Bool {
  load.hold is not none or load.may_rejoin or shown.room.wet.any(it => it.id == load.id)
}

// Permission starts out withheld, since it's the owner's to give.
fn usual_terms(kind: Kind, shown: Board) -> Terms {
  drying = shown.machines.first_where(machine => machine.kind is :dryer)?.usual_minutes
  Terms { may_move: false, dry_minutes: if kind is :washer { drying } else { none }, note: "" }
}

pub view TermsFields(kind: Kind, edit terms: Draft<Terms>) {
  if kind is :washer {
    <label>
      <input type="checkbox" role="switch" checked={edit @terms.dry_minutes}/>"It will need a dryer"
    </label>
    if @terms.dry_minutes.is_on() {
      <Field
        label="Minutes in the dryer"
        inputmode="numeric"
        value={edit @terms.dry_minutes}
        required
      />
    }
  }
  <div>
    <label>
      <input type="checkbox" role="switch" checked={edit @terms.may_move}/>"Others may move it"
    </label>
    <small class="muted">"Only once it has finished, and the board will say where it went."</small>
  </div>
  <Field
    label="A note for neighbors"
    placeholder="Optional, such as “Use the blue basket”"
    value={edit @terms.note}
  />
}
