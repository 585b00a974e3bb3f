// The words that the server and the page both use for the laundry room. A form shows the message
// that follows each `where`.

pub table Kind | label: Str {
  washer       | "Washer"
  dryer        | "Dryer"
}

// The upper limit keeps a slip of the finger from holding a machine all day.
pub type Minutes = Int where 1 <= it <= 240, "Enter from 1 to 240 minutes."

pub type MachineName = Text
  where not it.is_blank() and it.char_count() <= 24, "Enter a name of up to 24 characters."

pub type Note = Text where it.char_count() <= 120, "Keep it to 120 characters."

pub type Problem = Text
  where not it.is_blank() and it.char_count() <= 120, "Say what's wrong, in up to 120 characters."

// Where a load was put when it came out of its machine.
pub type Spot = Text
  where not it.is_blank() and it.char_count() <= 60, "Say where it is, in up to 60 characters."

// What an owner says about their load. `may_move` lets neighbors move it once it has finished, and
// `dry_minutes` is how long a wash will need in a dryer, or none if it isn't to go in one.
pub data Terms { may_move: Bool, dry_minutes: Minutes?, note: Note }

// What can be done to a load that has been checked in. The first three mark it moved.
pub type LoadAction = collect | set_aside | dry | retime | change_terms | correct_machine
