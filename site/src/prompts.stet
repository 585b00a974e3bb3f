// The board's dialogs. They're drawn apart from the tile or row that opens them, since someone
// else's change can take that away while a person is typing.
import ../../src/board { Board }
import ./check_in_dialog { CheckInDialog }

pub type Prompt = check_in(machine_id: Text)

var current: Prompt? = none

pub fn open(prompt: Prompt) { @current = prompt }
pub fn close() { @current = none }

pub view OpenPrompt(shown: Board) {
  if @current is some(:check_in(id)) and shown.machines.first_where(it => it.id == id) is some(machine) {
    <CheckInDialog key={id} machine={machine} shown={shown} on.close={close()}/>
  }
}
