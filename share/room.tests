// The rooms and the plain model that the tests of the verdict, the advice and the page's words
// share.
import ./forecast { at, held, slot, wet }

// The one dryer is busy until minute 20. Ann then has it until 60, and Bo until 90.
fn busy_room() -> Room {
  loads: List<WetLoad> = [wet("ann", 10, 40), wet("bo", 35, 30)]
  Room { now: at(0), next_wash: none, washers: [], dryers: [slot("A", 20)], wet: loads }
}

// Times are in steps of 40 seconds, so that they often tie, or differ within one clock minute.
pub data DrawnDryer { free_at: i8, handover: Handover, is_broken: Bool, held_for: DrawnLoad? }
pub data DrawnLoad { washed_at: i8, dry_minutes: Minutes, may_move: Bool, leaves_in: u8? }

fn after_steps(steps: Int) -> Moment { at(0) + 40s * steps }

pub fn drawn_room(dryers: [DrawnDryer], loads: [DrawnLoad]) -> Room {
  Room {
    now: at(0),
    next_wash: none,
    washers: [],
    dryers: dryers.map(drawn_slot),
    wet: loads.map(drawn_load),
  }
}

fn drawn_slot(drawn: DrawnDryer) -> Slot {
  if drawn.held_for is some(load) and load.washed_at <= 0 { return held("dryer", drawn_load(load)) }
  Slot {
    ..slot("dryer", handover: drawn.handover, is_broken: drawn.is_broken),
    is_blocked: drawn.handover is :owner_must_empty and after_steps(drawn.free_at) <= at(-60),
    free_at: after_steps(drawn.free_at),
  }
}

fn drawn_load(drawn: DrawnLoad) -> WetLoad {
  WetLoad {
    ..wet("load", 0, drawn.dry_minutes, drawn.may_move),
    washed_at: after_steps(drawn.washed_at),
    leaves_at: drawn.leaves_in.map(steps => after_steps(1 + Int(steps))),
  }
}

// When a wash gets a dryer if no owner ever empties one, so that each load takes the first that it
// may use. It's none if they all need an owner by then.
pub fn start_if_owners_stay_away(room: Room, washed_at: Moment) -> Moment? {
  usable = room.dryers.filter(it => not it.is_broken and it.handover is not :owner_must_empty)
  var free_at = List<Moment>()
  for dryer in usable {
    match dryer.held_for {
      none => free_at.push(max(room.now, dryer.free_at))
      some(load) => if load.may_move { free_at.push(room.now + 1m * load.dry_minutes) }
    }
  }

  for load in room.wet.sorted_by(it => it.washed_at) {
    if load.washed_at > washed_at { break }
    first = try free_at.min()
    starts = max(load.washed_at, first)
    if load.leaves_at is some(leaves_at) and leaves_at <= starts { continue }
    _ = free_at.remove(try free_at.find(first))
    if load.may_move { free_at.push(starts + 1m * load.dry_minutes) }
  }

  max(washed_at, try free_at.min())
}
