// Telling the superintendent that something is wrong with a machine.
import widgets/dialog { Dialog }
import widgets/toasts
import ../../src/board { ShownMachine }
import ../../src/reports
import ./layout { Field, FormButtons }

pub view ReportDialog(machines: [ShownMachine], on.close) {
  <Dialog aria-label="Report a problem with a machine" on.close={on.close()}>
    <form
      on.submit={
        was_told = await Server.reports.add(form)
        toasts.show(thanks(was_told), kind: :success)
        on.close()
      }
    >
      <h2>"Is a machine acting up?"</h2>
      <label>
        "Which one?"
        <select name="machine_id" required>
          <option value="">"Choose a machine"</option>
          for machine in machines if machine.fault is none {
            <option value={machine.id}>{machine.name}</option>
          }
        </select>
      </label>
      <Field label="What's wrong?" name="problem" required autocomplete="off"/>
      <FormButtons accept="Send the report" on.cancel={on.close()}/>
    </form>
  </Dialog>
}

table thanks(was_told: Bool) -> Str {
  true  => "Thank you. The superintendent has been told."
  false => "Your report has been updated. If it's urgent, tell the superintendent yourself."
}
