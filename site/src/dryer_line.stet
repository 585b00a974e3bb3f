// The wet loads played forward through the dryers, as a chart and as a list.
import ../../share/forecast { Slot, Turn }
import ../../share/room { Shortage }
import ../../src/board { Board, ShownLoad }
import ./load_parts { HeldFor, find_load, title_of, whom }
import ./times { clock, time_left }

// The stretch of time that the chart covers.
data Span { from: Moment, to: Moment }

fn Span.percent_at(self, moment: Moment) -> F64 {
  (100.0 * (moment - @from).float_seconds() / (@to - @from).float_seconds()).round_to(1)
}

// At most four round times to label, none so near an edge that it would be cut off.
fn Span.ticks(self) -> List<Moment> {
  (step, margin) = (((@to - @from) / 4).round_up(30m), (@to - @from) / 10)
  first = (@from + margin).round_up(30m)
  List.filled_by(4, i => first + step * i).filter(tick => tick <= @to - margin)
}

pub view DryerLine(shown: Board) {
  live turns = shown.room.turns()

  <section>
    <hgroup>
      <h2>"The line for the dryers"</h2>
      <p>
        "An empty dryer is held for 10 minutes for the first finished wash in line. "
        "The rest is a forecast, in the order that washes finish."
      </p>
    </hgroup>
    <Chart shown={shown} turns={@turns}/>
    if shown.room.wet.is_empty() and @turns.is_empty() {
      <p class="muted">"No wet loads are waiting for a dryer."</p>
    } else if shown.room.dryer_shortage() is some(shortage) {
      <p class="muted">{shortage_in_words(shortage)}</p>
    } else if @turns.is_empty() {
      <p class="muted">"The wet loads are likely to leave the line before a dryer is free."</p>
    }
    <ol class="list">
      for i, turn in @turns key turn.load.id {
        load = find_load(turn.load.id, shown.loads) else continue
        <TurnRow number={i + 1} turn={turn} load={load} shown={shown}/>
      }
    </ol>
  </section>
}

table shortage_in_words(shortage: Shortage) -> Str {
  :none_works => "No dryer is working, so the wet loads have nowhere to go."
  :blocked    => "A dryer has to be emptied for the wet loads, by an owner or the superintendent."
}

view TurnRow(number: Int, turn: Turn, load: ShownLoad, shown: Board) {
  live wait = shown.room.wait_before(turn)
  live dryer = shown.room.dryers[turn.dryer]

  <li class="turn" class.mine={load.is_mine}>
    <span class="place" aria-hidden="true">{number}</span>
    <div>
      {title_of(load)}
      <small>
        "Wash {if load.ends > shown.now { "ends" } else { "ended" }} at {clock(load.ends)}"
      </small>
    </div>
    <div class="when">
      <strong>
        if turn.starts > shown.now {
          "{@dryer.name} at {clock(turn.starts)}"
        } else if turn.handover is :empty {
          "{@dryer.name} now"
        } else {
          "{@dryer.name}, once emptied"
        }
      </strong>
      if turn.is_held { <small><HeldFor load={load}/></small> }
      if @wait > 0s { <small>"{time_left(@wait)} wait"</small> }
    </div>
  </li>
}

view Chart(shown: Board, turns: [Turn]) {
  live endings = turns.map(turn => turn.ends) + shown.room.dryers.map(dryer => dryer.free_at)
  live span = Span { from: shown.now, to: max(shown.now + 90m, @endings.max() else shown.now) }

  <div class="card chart" role="img" aria-label="When each dryer will be busy">
    for i, dryer in shown.room.dryers key i {
      <span class="name">{dryer.name}</span>
      <Track
        dryer={dryer}
        turns={turns.filter(turn => turn.dryer == i)}
        span={@span}
        shown={shown}
      />
    }
    <div class="axis">
      for tick in @span.ticks() key tick.ms() {
        <span style.left="{@span.percent_at(tick)}%">{clock(tick)}</span>
      }
    </div>
  </div>
}

view Track(dryer: Slot, turns: [Turn], span: Span, shown: Board) {
  live is_full =
    not dryer.is_skipped() and dryer.free_at <= span.from and dryer.handover is not :empty

  <div class="track" class.broken={dryer.is_broken} class.full={@is_full}>
    if dryer.is_broken or dryer.is_blocked {
      <div class="marks">
        if dryer.is_broken { <div>"Out of order"</div> }
        if dryer.is_blocked { <div class="unemptied">"Left over an hour"</div> }
      </div>
    } else if dryer.free_at > span.from {
      <Bar class="bar drying" span={span} from={span.from} to={dryer.free_at} label="In use"/>
    } else if @is_full {
      <span class="unemptied">"Full"</span>
    }
    for turn in turns key turn.load.id {
      load = find_load(turn.load.id, shown.loads) else continue
      label = whom(load, reader: "You")
      <Bar
        class="bar"
        class.mine={load.is_mine}
        span={span}
        from={turn.starts}
        to={turn.ends}
        label={label}
      />
    }
  </div>
}

view Bar(span: Span, from: Moment, to: Moment, label: Str, ...div) {
  <div
    style.left="{span.percent_at(from)}%"
    style.width="{span.percent_at(span.from + (to - from))}%"
    ...
  >
    {label}
  </div>
}
