// The answer to the question in the app's name.
import icons { Icon }
import ../../share/forecast { Turn, WetLoad }
import ../../share/laundry { Minutes }
import ../../share/room { NextWash, Obstacle, Outlook, Room, Shortage, needs_owner_ahead }
import ../../src/board { Board, ShownLoad }
import ./load_buttons { PassButton }
import ./load_parts { HeldFor, find_load, title_of }
import ./prompts
import ./times { clock, time_left }

pub view Answer(shown: Board) {
  live turns = shown.room.turns()
  live yours = shown.loads.filter(load => load.is_mine)

  <div class="card answer">
    <NextWashAnswer room={shown.room}/>
    for turn in @turns if turn.is_held key turn.load.id {
      load = find_load(turn.load.id, @yours) else continue
      <YourHold load={load} dryer={shown.room.dryers[turn.dryer].name}/>
    }
    for wash in shown.room.wet.sorted_by(it => it.washed_at) key wash.id {
      load = find_load(wash.id, @yours) else continue
      words = prospect_in_words(shown.room, @turns, wash) else continue
      <p class="yours"><strong>"{title_of(load)}: "</strong> {words}</p>
    }
  </div>
}

// With no usable dryer there's no forecast, and the answer says why.
fn prospect_in_words(room: Room, turns: [Turn], wash: WetLoad) -> Text? {
  if turns.first_where(it => it.load.id == wash.id) is some(turn) {
    return turn_in_words(room, turn)
  }

  if room.dryer_shortage() is not none { return none }
  "No dryer is expected before it leaves the line at {clock(try wash.leaves_at)}."
}

view YourHold(load: ShownLoad, dryer: Str) {
  hold = load.hold else return

  <div class="yours row" role="group" aria-label={title_of(load)}>
    <p class="hold">
      <strong>"{title_of(load)}: "</strong>
      "{dryer} is empty. "
      <strong><HeldFor load={load}/></strong>
    </p>
    <div class="row">
      <button class="primary" on.click={prompts.open(:load(load.id, :dry, hold.dryer_id))}>
        "Move to a dryer"
      </button>
      <PassButton hold={hold}/>
    </div>
  </div>
}

view NextWashAnswer(room: Room) {
  if room.next_wash is some(wash) and room.outlook(wash.starts, wash.minutes) is some(outlook) {
    <Verdict
      tone={tone_of(outlook)}
      verdict={verdict_on(outlook)}
      reason={advice(room, wash, outlook)}
    >
      if wash.washer.handover is :empty {
        <button class="primary" on.click={prompts.open(:check_in(wash.washer.id))}>
          "Start a wash"
        </button>
      }
    </Verdict>
    <Journey wash={wash} outlook={outlook} now={room.now}/>
  } else if room.obstacle() is some(obstacle) {
    <Verdict tone="danger" verdict={headline_for(obstacle)} reason={reason_for(obstacle)}/>
  }
}

table headline_for(obstacle: Obstacle) -> Str {
  :no_washer_works     => "No washer is working"
  :no_dryer_works      => "No dryer is working"
  :washers_are_blocked => "Not until a washer is emptied"
  :dryers_are_blocked  => "Not until a dryer is emptied"
}

table reason_for(obstacle: Obstacle) -> Str {
  :no_washer_works                            => "A wash can't be started for now."
  :no_dryer_works                             => "You'd have to hang your wash to dry."
  :washers_are_blocked or :dryers_are_blocked => "An owner or the superintendent has to empty one."
}

view Verdict(tone: Literal, verdict: Str, reason: Str, children: view()) {
  <div class="summary">
    <h1>"Will a dryer be free for your next wash?"</h1>
    <p class="verdict {tone}">{verdict}</p>
    <p class="reason">{reason}</p>
    children()
  </div>
}

view Journey(wash: NextWash, outlook: Outlook, now: Moment) {
  <ol class="journey">
    <li>
      <Icon name={icons.droplets}/>
      <strong>{wash.washer.name}</strong>
      start = if wash.starts > now { clock(wash.starts) } else { "Now" }
      <small>"{start} to {clock(outlook.turn.load.washed_at)}"</small>
    </li>
    <li>
      <Icon name={icons.hourglass}/>
      <strong>
        if outlook.wait > 0s { "{time_left(outlook.wait)} wait" } else { "No wait" }
      </strong>
      <small>"{outlook.ahead.with_noun("load", "loads")} ahead"</small>
    </li>
    <li>
      <Icon name={icons.wind}/>
      <strong>{outlook.dryer}</strong>
      <small>"From {clock(outlook.turn.starts)}"</small>
    </li>
  </ol>
}

// The same answer in one line, for the wash that someone is checking in.
pub view ShortAnswer(room: Room, minutes: Minutes) {
  if room.outlook(room.now, minutes) is some(outlook) {
    <p class="alert {tone_of(outlook)}" role="status">{turn_in_words(room, outlook.turn)}</p>
  } else if room.dryer_shortage() is some(shortage) {
    <p class="alert danger" role="status">{shortage_in_words(shortage)}</p>
  }
}

table shortage_in_words(shortage: Shortage) -> Str {
  :none_works => "No dryer is working."
  :blocked    => "A dryer has to be emptied first, by an owner or the superintendent."
}

fn turn_in_words(room: Room, turn: Turn) -> Text {
  (dryer, wait) = (room.dryers[turn.dryer].name, room.wait_before(turn))
  if turn.starts <= room.now {
    return if turn.handover is :empty {
      "{dryer} is free now."
    } else {
      "{dryer} has to be emptied first."
    }
  }

  timing: Text = if turn.load.washed_at <= room.now {
    ""
  } else if wait > 0s {
    ", {time_left(wait)} after this wash ends"
  } else {
    ", when this wash ends"
  }

  "{dryer} should be free at {clock(turn.starts)}{timing}{proviso(room, turn)}."
}

fn proviso(room: Room, turn: Turn) -> Text {
  if turn.handover is :owner_must_empty { return ", if it's emptied on time" }
  if needs_owner_ahead(room.turns(), turn.load.washed_at) {
    ", if the others are emptied on time"
  } else {
    ""
  }
}

fn tone_of(outlook: Outlook) -> Literal {
  if outlook.verdict is :not_in_time { "warning" } else { "success" }
}

fn verdict_on(outlook: Outlook) -> Text {
  match outlook.verdict {
    :yes => "Yes"
    :probably => "Probably"
    :not_in_time => "Not until {clock(outlook.turn.starts)}"
  }
}

fn advice(room: Room, wash: NextWash, outlook: Outlook) -> Text {
  about_washer: Text = match wash.washer.handover {
    _ if wash.starts > room.now => "No washer is free until {clock(wash.starts)}. "
    :empty => ""
    :anyone_may_empty => "You'd have to empty {wash.washer.name} first. "
    :owner_must_empty => "The load in {wash.washer.name} has to be collected first. "
  }

  about_washer + dryer_advice(room, wash, outlook)
}

fn dryer_advice(room: Room, wash: NextWash, outlook: Outlook) -> Text {
  if outlook.verdict is :not_in_time
      and room.start_with_no_wait(wash.starts, wash.minutes) is some(later) {
    is_sure = room.is_yes_throughout(later, wash.minutes)
    about_owners = if is_sure { "" } else { " and owners empty their dryers on time" }
    return "Start at {clock(later)} to skip the wait, if nobody starts before you{about_owners}."
  }

  match outlook.turn.handover {
    :owner_must_empty =>
      "{outlook.dryer} will be done in time, but an owner has to come and empty it."
    _ if outlook.verdict is :probably =>
      "A wash ahead of yours may take {outlook.dryer}, unless an owner empties another dryer."
    :empty => "{outlook.dryer} is empty, and no wash ahead of yours needs it."
    :anyone_may_empty => "{outlook.dryer} will be done in time, and you may empty it."
  }
}
