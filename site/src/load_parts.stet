// The ways that the board describes a load.
import ../../src/board { ShownLoad }

pub fn whose(load: ShownLoad) -> Text {
  if load.is_mine { "Your" } else { "{load.owner}'s" }
}

pub fn title_of(load: ShownLoad) -> Text { "{whose(load)} load · {load.place}" }

pub view Permission(load: ShownLoad) {
  if load.terms.may_move {
    <span class="badge success">"OK to move"</span>
  } else {
    <span class="badge">"Please don't move"</span>
  }
}
