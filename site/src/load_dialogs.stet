// The forms for a load that has been checked in.
import calls
import editing { Draft }
import widgets/dialog { Dialog }
import ../../share/laundry { Kind, LoadAction }
import ../../src/board { Board, ShownLoad, ShownMachine }
import ../../src/loads
import ./check_in_dialog { TermsFields }
import ./layout { Field, FormButtons }
import ./load_parts { find_load, holder_of, is_held_for_another, title_of, whom }

pub view LoadDialog(load: ShownLoad, wanted: LoadAction, dryer_id: Text?, shown: Board, on.close) {
  <Dialog aria-label={title_of(load)} on.close={on.close()}>
    <div class="stack">
      <hgroup>
        <h2>{heading(wanted)}</h2>
        <p>{title_of(load)}</p>
      </hgroup>
      if not load.is_mine and not load.terms.note.is_blank() {
        <p class="alert">"“{load.terms.note}”"</p>
      }
      match wanted {
        :collect => <CollectForm load={load} on.close={on.close()}/>
        :set_aside => <SetAsideForm load={load} shown={shown} on.close={on.close()}/>
        :dry => <DryForm load={load} first_choice={dryer_id} shown={shown} on.close={on.close()}/>
        :retime => <RetimeForm load={load} on.close={on.close()}/>
        :change_terms => <TermsForm load={load} on.close={on.close()}/>
        :correct_machine => <CorrectionForm load={load} shown={shown} on.close={on.close()}/>
      }
    </div>
  </Dialog>
}

table heading(wanted: LoadAction) -> Str {
  :collect         => "Has it left the laundry room?"
  :set_aside       => "Set it aside"
  :dry             => "Move it to a dryer"
  :retime          => "Change the time left"
  :change_terms    => "Change the details"
  :correct_machine => "Which machine is it really in?"
}

view CollectForm(load: ShownLoad, on.close) {
  live decision = calls.deciding_on(load.position)

  <form
    on.submit={
      await Server.loads.collect(@decision.seen)
      on.close()
    }
  >
    <FormButtons accept="Take it off the board" on.cancel={on.close()}/>
  </form>
}

// The wash that a load's dryer would be held for, if that load were taken out now.
fn next_after(load: ShownLoad, shown: Board) -> ShownLoad? {
  if not shown.room.dryers.any(it => load.machine_id == it.id and not it.is_broken) { return none }
  first = try shown.room.wet.min_by(it => it.washed_at)
  if first.washed_at <= shown.now { find_load(first.id, shown.loads) } else { none }
}

view SetAsideForm(load: ShownLoad, shown: Board, on.close) {
  live decision = calls.deciding_on(load.position)
  var spot = ""

  <form
    on.submit={
      await Server.loads.set_aside(@decision.seen, form)
      on.close()
    }
  >
    if next_after(load, shown) is some(next) {
      <p class="alert warning">"{load.place} will then be held for {whom(next)}."</p>
    }
    <Field label="Where is it now?" name="spot" value={edit @spot} required autocomplete="off"/>
    <div class="row">
      usual_spots: List<Text> = ["In its basket", "On the folding table", "On top of {load.place}"]
      for usual in usual_spots {
        <button type="button" class="small" on.click={@spot = usual}>{usual}</button>
      }
    </div>
    <FormButtons accept="Mark it moved" on.cancel={on.close()}/>
  </form>
}

// The working machines of this kind that have no load, in the board's order.
fn empty_machines(kind: Kind, shown: Board) -> List<ShownMachine> {
  shown.machines.filter(machine => {
    machine.kind == kind
      and machine.fault is none
      and shown.loads.all(it => it.machine_id != machine.id)
  })
}

// The body of a form that puts a load in one of the `free` machines, or says `if_none`. `children`
// are the rest of the form, which waits until one is chosen. The choice stays put if that machine
// is taken meanwhile, so a load is never saved in another.
view MachineChoice(
  kind: Kind,
  free: [ShownMachine],
  if_none: Str,
  shown: Board,
  edit chosen_id: Text,
  children: view(),
  on.cancel,
) {
  if free.is_empty() { <p class="alert warning">{if_none}</p> }
  <div class="row" role="radiogroup" aria-label={kind.label}>
    for machine in shown.machines if machine.id == @chosen_id or free.has(machine) {
      <label>
        <input type="radio" checked={machine.id == @chosen_id} on.change={@chosen_id = machine.id}/>
        {machine.name}
      </label>
    }
  </div>
  if @chosen_id.is_empty() {
    <footer><button type="button" on.click={on.cancel()}>"Cancel"</button></footer>
  } else {
    children()
  }
}

view DryForm(load: ShownLoad, first_choice: Text?, shown: Board, on.close) {
  live decision = calls.deciding_on(load.position)
  live empty = empty_machines(:dryer, shown)
  live free = @empty.filter(dryer => not is_held_for_another(dryer.id, load, shown))
  live why_none = if @empty.is_empty() {
    "No dryer is empty right now."
  } else {
    "Every empty dryer is held for another load."
  }

  live held_id = load.hold?.dryer_id
  var dryer_id: Text = first_choice else @held_id else @free.first()?.id else ""

  task choose_held_dryer {
    restart on @held_id

    if @dryer_id.is_empty() and @held_id is some(id) { @dryer_id = id }
  }

  <form
    on.submit={
      await Server.loads.dry(@decision.seen, @dryer_id, form)
      on.close()
    }
  >
    <MachineChoice
      kind={:dryer}
      free={@free}
      if_none={@why_none}
      shown={shown}
      chosen_id={edit @dryer_id}
      on.cancel={on.close()}
    >
      <Field
        label="Minutes on the dryer"
        name="minutes"
        inputmode="numeric"
        value={load.terms.dry_minutes}
        required
      />
      <FormButtons accept="Start the timer" on.cancel={on.close()}/>
    </MachineChoice>
  </form>
}

view RetimeForm(load: ShownLoad, on.close) {
  live decision = calls.deciding_on(load.position)

  <form
    on.submit={
      await Server.loads.retime(@decision.seen, form)
      on.close()
    }
  >
    <Field label="Minutes left on the machine" name="minutes" inputmode="numeric" required/>
    <FormButtons accept="Save" on.cancel={on.close()}/>
  </form>
}

view TermsForm(load: ShownLoad, on.close) {
  var terms = Draft.of(load.terms)

  <form
    edits={edit @terms}
    key={load.id}
    on.submit={
      await Server.loads.change_terms(load.id, form)
      on.close()
    }
  >
    <TermsFields kind={load.kind} terms={edit @terms}/>
    <FormButtons accept="Save" on.cancel={on.close()}/>
  </form>
}

view CorrectionForm(load: ShownLoad, shown: Board, on.close) {
  live decision = calls.deciding_on(load.position)

  // A hold would move to the dryer that the load is recorded in, so that one has to work.
  live can_take_a_hold = shown.machines.any(it => load.machine_id == it.id and it.fault is none)
  live free = empty_machines(load.kind, shown)
    .filter(it => @can_take_a_hold or holder_of(it.id, shown) is none)
  var machine_id: Text = @free.first()?.id else ""

  <form
    on.submit={
      await Server.loads.correct_machine(@decision.seen, @machine_id)
      on.close()
    }
  >
    <MachineChoice
      kind={load.kind}
      free={@free}
      if_none="No other {load.kind.name} is free."
      shown={shown}
      chosen_id={edit @machine_id}
      on.cancel={on.close()}
    >
      <FormButtons accept="Correct it" on.cancel={on.close()}/>
    </MachineChoice>
  </form>
}
