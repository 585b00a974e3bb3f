// What the viewer can do to a load. The likeliest thing gets a button, and the rest are in a menu.
import calls
import icons { Icon }
import widgets/menus { Menu, MenuItem }
import widgets/toasts
import ../../share/laundry { LoadAction }
import ../../src/board { ShownLoad }
import ../../src/holds { ShownHold }
import ../../src/loads
import ../../src/nudges
import ./load_parts { title_of }
import ./prompts

pub view LoadButtons(load: ShownLoad) {
  live decision = calls.deciding_on(load.position)
  live likeliest = likely_actions(load).first_where(it => load.actions.has(it))
  live others = load.actions.filter(it => it != @likeliest)

  if @likeliest is some(choice) {
    <button
      aria-label="{label_of(choice)}: {title_of(load)}"
      on.click={
        // Collecting your own finished load is the commonest step, so it takes one press.
        if choice is :collect and load.is_mine {
          await Server.loads.collect(@decision.seen)
        } else {
          prompts.open(:load(load.id, choice, none))
        }
      }
    >
      {label_of(choice)}
    </button>
  }
  if not @others.is_empty() {
    <Menu class="ghost icon" aria-label="More: {title_of(load)}">
      view label() { <Icon name={icons.ellipsis}/> }
      for choice in @others {
        <MenuItem on.click={prompts.open(:load(load.id, choice, none))}>
          {label_of(choice)}
        </MenuItem>
      }
    </Menu>
  }
}

fn likely_actions(load: ShownLoad) -> List<LoadAction> {
  if load.stage is :running { return [] }
  if not load.is_mine { return [:set_aside, :collect, :dry] }
  if load.terms.dry_minutes is none { [:collect] } else { [:dry, :collect] }
}

table label_of(choice: LoadAction) -> Str {
  :collect         => "Mark collected"
  :set_aside       => "Set aside"
  :dry             => "Move to a dryer"
  :retime          => "Change the time"
  :change_terms    => "Change the details"
  :correct_machine => "Wrong machine"
}

pub view NudgeButton(load: ShownLoad) {
  <button
    aria-label="Nudge: {title_of(load)}"
    on.click={
      await Server.nudges.send(load.id)
      toasts.show("{load.owner} has been told that someone is waiting.", kind: :success)
    }
  >
    <Icon name={icons.bell_ring}/>
    "Nudge"
  </button>
}

pub view PassButton(hold: ShownHold, ...button) {
  live decision = calls.deciding_on(hold)

  <button on.click={await Server.holds.pass(@decision.seen)} ...>"Pass"</button>
}

pub view RejoinButton(load: ShownLoad) {
  <button
    aria-label="Rejoin the line: {title_of(load)}"
    on.click={await Server.holds.rejoin(load.id)}
  >
    "Rejoin the line"
  </button>
}
