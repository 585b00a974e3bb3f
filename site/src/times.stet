// How the page words times.
import locale

// A countdown is rounded up, so that it never says 0 while there's time left.
pub fn time_left(length: Duration) -> Text { in_words(length.round_up(1m) / 1m) }

pub fn time_ago(length: Duration) -> Text {
  if length < 1m { "just now" } else { "{in_words(length / 1m)} ago" }
}

pub fn clock(moment: Moment) -> Text { locale.moment_time(moment) }

fn in_words(minutes: Int) -> Text {
  match (minutes / 60, minutes % 60) {
    (0, _) => "{minutes} min"
    (hours, _) if hours >= 48 => "{hours / 24} days"
    (hours, 0) => "{hours} hr"
    (hours, rest) => "{hours} hr {rest} min"
  }
}

expect time_left(1s) == "1 min"
  and time_left(59m + 1s) == "1 hr"
  and time_left(75m) == "1 hr 15 min"

expect time_ago(59s) == "just now"
  and time_ago(119s) == "1 min ago"
  and time_ago(50h) == "2 days ago"
