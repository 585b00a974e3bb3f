// The finished loads that nobody has collected.
import ../../src/board { Board, ShownLoad }
import ./load_buttons { LoadButtons, NudgeButton, PassButton, RejoinButton }
import ./load_parts { Permission, title_of }
import ./times { time_ago }

pub view Uncollected(shown: Board) {
  // Those that are holding up a machine come first, and then those that have waited longest.
  live waiting = shown.loads
    .filter(load => load.stage is not :running)
    .sorted_by(load => (load.stage is :set_aside, load.ends))

  if not @waiting.is_empty() {
    <div class="card stack attention" role="region" aria-label="Waiting to be collected">
      <h2>"Waiting to be collected"</h2>
      <ul class="list">
        for load in @waiting { <UncollectedRow load={load} shown={shown}/> }
      </ul>
    </div>
  }
}

view UncollectedRow(load: ShownLoad, shown: Board) {
  <li class="uncollected">
    <div class="about">
      <strong>{title_of(load)}</strong>
      <small>{story(load, shown.now)}</small>
      if not load.terms.note.is_blank() { <small>"“{load.terms.note}”"</small> }
    </div>
    <div class="row">
      if load.is_nudged { <span class="badge danger">"Someone is waiting"</span> }
      if load.has_missed_turn { <span class="badge warning">"Missed its turn"</span> }
      if load.stage is :finished { <Permission load={load}/> }
      if load.may_nudge { <NudgeButton load={load}/> }
      if load.may_rejoin { <RejoinButton load={load}/> }

      // An owner's own hold is in the answer's panel.
      if load.may_pass and not load.is_mine and load.hold is some(hold) {
        <PassButton hold={hold} aria-label="Pass: {title_of(load)}"/>
      }
      <LoadButtons load={load}/>
    </div>
  </li>
}

fn story(load: ShownLoad, now: Moment) -> Text {
  verb = if load.kind is :washer { "Washed" } else { "Dried" }
  ending: Text = if load.was_stopped {
    "The machine went out of order before it finished"
  } else {
    "{verb} {time_ago(now - load.ends)}"
  }

  mover = load.mover else return ending
  if load.was_stopped { "{ending}, and {mover} moved it" } else { "{ending}, and moved by {mover}" }
}
