// The superintendent's forms for one machine.
import editing { Draft }
import widgets/dialog { Dialog }
import ../../share/laundry { Kind }
import ../../src/machines { ListedMachine }
import ./layout { Field, FormButtons }

// A room's machines are mostly alike, so this suggests the next name and the same minutes.
pub view AddMachineDialog(listed: [ListedMachine], on.close) {
  var kind = Kind.washer
  live alike = listed.filter(machine => machine.kind == @kind)
  live minutes = @alike.last()?.details.usual_minutes else if @kind is :washer { 30 } else { 45 }

  <Dialog aria-label="Add a machine" on.close={on.close()}>
    <form
      on.submit={
        // allow(unchecked-edit): the fields hold suggestions, and nothing that's saved is replaced.
        _ = await Server.machines.add(@kind, form)
        on.close()
      }
    >
      <h2>"Add a machine"</h2>
      <div class="segmented" role="group" aria-label="Kind">
        for choice in Kind.all {
          <button type="button" aria-pressed={choice == @kind} on.click={@kind = choice}>
            {choice.label}
          </button>
        }
      </div>
      <Field key={@kind} label="Name" name="name" value="{@kind.label} {@alike.size + 1}" required/>
      <Field
        key={@kind}
        label="Usual minutes"
        name="usual_minutes"
        inputmode="numeric"
        value="{@minutes}"
        required
      />
      <FormButtons accept="Add" on.cancel={on.close()}/>
    </form>
  </Dialog>
}

pub view EditMachineDialog(machine: ListedMachine, on.close) {
  var draft = Draft.of(machine.details)

  <Dialog aria-label="Edit a machine" on.close={on.close()}>
    <form
      edits={edit @draft}
      key={machine.id}
      on.submit={
        await Server.machines.update(machine.id, form)
        on.close()
      }
    >
      <h2>"Edit {machine.details.name}"</h2>
      <Field label="Name" value={edit @draft.name} required/>
      <Field label="Usual minutes" inputmode="numeric" value={edit @draft.usual_minutes} required/>
      <FormButtons accept="Save" on.cancel={on.close()}/>
    </form>
  </Dialog>
}

pub view OutOfOrderDialog(machine: ListedMachine, on.close) {
  <Dialog aria-label="Mark a machine out of order" on.close={on.close()}>
    <form
      on.submit={
        await Server.machines.mark_out_of_order(machine.id, form)
        on.close()
      }
    >
      <h2>"What's wrong with {machine.details.name}?"</h2>
      <Field label="A note for residents" name="note" placeholder="Won't drain. Repair on Friday."/>
      <FormButtons accept="Mark out of order" on.cancel={on.close()}/>
    </form>
  </Dialog>
}
