// How names are compared and sorted.
import unicode
import extra/text_order
import ./state { Machine }

// Two people's names count as the same if they differ only in capitals and spaces.
pub fn name_key(name: Str) -> Text { unicode.name_key(unicode.words(name).join("")) }

// Two machines' names count as the same if they differ only in capitals, or in spaces at either
// end. Spaces inside them count.
pub fn machine_key(name: Str) -> Text { unicode.name_key(name) }

// The board has the washers and then the dryers, each in the order of their names.
pub fn board_order(machine: Machine) -> (Int, Text) {
  (Int(machine.kind), text_order.sort_key(machine.name))
}
