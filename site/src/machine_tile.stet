// One machine on the board, with the load that's in it.
import ../../src/board { Board, ShownLoad, ShownMachine }
import ./load_buttons { LoadButtons }
import ./load_parts { HeldFor, Permission, holder_of, whose }
import ./prompts
import ./times { clock, time_left }

type Look = free | held | running | finished | stopped | broken

pub view MachineTile(machine: ShownMachine, shown: Board) {
  live load = shown.loads.first_where(it => it.machine_id == machine.id)
  live holder = holder_of(machine.id, shown)
  live look = if @holder is none { look_of(machine, @load) } else { Look.held }

  <li class="tile is-{@look.name}" class.mine={@load?.is_mine == true or @holder?.is_mine == true}>
    <Drawing percent={if @load is some(load) { percent_done(load, shown.now) } else { 0 }}/>
    <div class="about">
      <h3>{machine.name}</h3>
      <p class="state">
        match @look {
          :free => "Free"
          :held => if @holder is some(holder) { <HeldFor load={holder}/> }
          :running => "{time_left((@load?.ends else shown.now) - shown.now)} left"
          :finished => "Finished"
          :stopped => "Stopped"
          :broken => "Out of order"
        }
      </p>
      if shown.room.is_blocked(machine.id) {
        <span class="badge warning">"Left over an hour"</span>
      }
      if machine.fault is some(note) and not note.is_blank() { <p class="muted">{note}</p> }
      for i, problem in machine.problems key i { <p class="warning">"Reported: {problem}"</p> }
      if @load is some(load) {
        <p class="muted">
          "{whose(load)} load"
          if load.stage is :running { ", until {clock(load.ends)}" }
        </p>
        if load.stage is :running { <Permission load={load}/> }
      }
    </div>
    if @load is some(load) and load.stage is :running { <LoadButtons load={load}/> }
    if @look is :free {
      <button
        aria-label="Check in to {machine.name}"
        on.click={prompts.open(:check_in(machine.id))}
      >
        "Check in"
      </button>
    }
  </li>
}

fn look_of(machine: ShownMachine, load: ShownLoad?) -> Look {
  if machine.fault is not none { return :broken }
  stage = load?.stage else return :free
  if stage is :stuck { return :stopped }
  if stage is :running { :running } else { :finished }
}

fn percent_done(load: ShownLoad, now: Moment) -> Int {
  if now >= load.ends {
    100
  } else {
    max(0, (now - load.started) * 100 / max(1m, load.ends - load.started))
  }
}

// A front-loader, whose door is ringed as far as its cycle has run.
view Drawing(percent: Int) {
  <svg viewBox="0 0 56 64" aria-hidden="true">
    <rect class="cabinet" x="1" y="1" width="54" height="62" rx="8"/>
    <path class="cabinet" d="M1 15h54M9 8h12"/>
    <circle class="lamp" cx="46" cy="8" r="2.5"/>
    <circle class="door" cx="28" cy="39" r="17"/>
    <path class="clothes" d="M16 39q6 -6 12 0t12 0a12 12 0 0 1 -24 0"/>
    <circle
      class="ring"
      cx="28"
      cy="39"
      r="17"
      pathLength="100"
      stroke-dasharray="{percent} 100"
      transform="rotate(-90 28 39)"
    />
  </svg>
}
