// The ways that the board finds and describes a load.
import ../../src/board { Board, ShownLoad }
import ./times { clock }

pub fn find_load(id: Str, loads: [ShownLoad]) -> ShownLoad? { loads.first_where(it => it.id == id) }

// The load that a dryer is held for.
pub fn holder_of(dryer_id: Str, shown: Board) -> ShownLoad? {
  shown.loads.first_where(load => load.hold?.dryer_id == dryer_id)
}

// A load may go in a dryer that's held for it, or for nobody.
pub fn is_held_for_another(dryer_id: Str, load: ShownLoad, shown: Board) -> Bool {
  holder_of(dryer_id, shown) is some(holder) and holder.id != load.id
}

pub fn whose(load: ShownLoad) -> Text {
  if load.is_mine { "Your" } else { "{load.owner}'s" }
}

// `reader` is the page's word for whoever is reading it.
pub fn whom(load: ShownLoad, reader: Str = "you") -> Text {
  if load.is_mine { return reader }
  if load.is_owner_named_you { "{load.owner} (a neighbor)" } else { load.owner }
}

pub fn title_of(load: ShownLoad) -> Text { "{whose(load)} load · {load.place}" }

pub view HeldFor(load: ShownLoad) {
  if load.hold is some(hold) { "Held for {whom(load)} until {clock(hold.ends)}" }
}

pub view Permission(load: ShownLoad) {
  if load.terms.may_move {
    <span class="badge success">"OK to move"</span>
  } else {
    <span class="badge">"Please don't move"</span>
  }
}
