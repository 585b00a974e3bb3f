// Where the superintendent lists the machines, and marks any that are out of order.
import calls
import icons { Icon }
import extra/data_table
import widgets/dialog
import widgets/menus { Menu, MenuItem }
import ../../src/machines { ListedMachine }
import ../../src/reports
import ./layout { Shell }
import ./machine_dialogs { AddMachineDialog, EditMachineDialog, OutOfOrderDialog }

view MachinesScreen() at "/machines" in Shell {
  live listed = await Server.machines.list()
  var is_adding = false

  <title>"Machines"</title>
  <header>
    <hgroup>
      <h1>"Machines"</h1>
      <p>"One that's out of order takes no loads, and the forecast skips it."</p>
    </hgroup>
    <button class="primary" on.click={@is_adding = true}>"Add a machine"</button>
  </header>
  if @listed.is_empty() {
    <p class="empty">"Add each washer and dryer, under the name that's on the machine itself."</p>
  } else {
    <MachineTable rows={@listed}/>
  }
  if @is_adding {
    <AddMachineDialog listed={@listed} on.close={@is_adding = false}/>
  }
}

view MachineTable(rows: List<ListedMachine>) {
  live columns = [
    data_table.column("details.name", "Name"),
    data_table.column("kind", "Kind"),
    data_table.column("details.usual_minutes", "Usual minutes"),
    data_table.column("condition", "Condition", cell_class: "wrap", has_data: false),
    data_table.actions_column("Actions"),
  ]
  live table = data_table.table(rows, machine => machine.id, @columns, is_paged: false)
  var editing_id: Text? = none
  var marking_id: Text? = none

  <data_table.Table table={@table} label="Machines">
    view cell(machine, field) {
      match field {
        "kind" => "{machine.kind.label}"
        "condition" => <Condition machine={machine}/>
        "actions" => <MachineMenu
          machine={machine}
          on.change_details={@editing_id = machine.id}
          on.mark={@marking_id = machine.id}
        />
        else => "{@table.cell_text(machine, field)}"
      }
    }
  </data_table.Table>
  for machine in rows {
    if machine.id == @editing_id {
      <EditMachineDialog machine={machine} on.close={@editing_id = none}/>
    }
    if machine.id == @marking_id {
      <OutOfOrderDialog machine={machine} on.close={@marking_id = none}/>
    }
  }
}

view Condition(machine: ListedMachine) {
  <div>
    if machine.fault is some(note) {
      <span class="status danger">"Out of order"</span>
      <p class="muted">{note}</p>
    } else {
      <span class="status success">"Working"</span>
    }
    for i, problem in machine.problems key i { <p class="warning">"Reported: {problem}"</p> }
  </div>
}

view MachineMenu(machine: ListedMachine, on.change_details, on.mark) {
  live decision = calls.deciding_on(machine.details)
  live dismissal = calls.deciding_on(machine.problems)

  action remove() {
    skip if running

    question: Text = "Remove {machine.details.name}?"
    if await dialog.confirm(question, accept: "Remove it", is_destructive: true) {
      await Server.machines.remove(machine.id, @decision.seen)
    }
  }

  <Menu class="ghost icon small" aria-label="Change {machine.details.name}">
    view label() { <Icon name={icons.ellipsis}/> }
    if machine.fault is none {
      <MenuItem on.click={on.mark()}>"Mark out of order"</MenuItem>
    } else {
      <MenuItem on.click={Server.machines.mark_working(machine.id)}>"Mark as working"</MenuItem>
    }
    if not machine.problems.is_empty() {
      <MenuItem on.click={Server.reports.dismiss(machine.id, @dismissal.seen)}>
        "Dismiss the reports"
      </MenuItem>
    }
    <MenuItem on.click={on.change_details()}>"Edit"</MenuItem>
    <MenuItem on.click={remove()}>"Remove"</MenuItem>
  </Menu>
}
