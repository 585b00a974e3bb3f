// A map of the week, which shows when the room is usually quiet.
import locale
import time
import ../../src/usage { Tally }
import ./layout { Shell }

table Part  | label: Str  | hours: Str | from: Int {
  early     | "Early"     | "12–8 AM"  | 0
  morning   | "Morning"   | "8–12"     | 8
  afternoon | "Afternoon" | "12–5"     | 12
  evening   | "Evening"   | "5–9"      | 17
  night     | "Night"     | "9–12"     | 21
}

const weekdays: List<locale.Weekday> = [1, 2, 3, 4, 5, 6, 7]

// Adds up the washes by the weekday and the part of the day that they were in, on this device's
// clock.
fn by_local_time(tallies: [Tally]) -> Map<(Int, Part), Int> {
  var washes = Map<(Int, Part), Int>()
  for tally in tallies {
    local = tally.from + (locale.utc_offset(tally.from) else 0s)
    hour = (local - local.round_down(24h)) / 1h
    part = Part.all.last_where(it => it.from <= hour) else panic("the first part starts at 0")
    washes.get_or_insert((time.date(local).weekday(), part), 0) += tally.washes
  }

  washes
}

view QuietScreen() at "/quiet-times" in Shell {
  live tallies = await Server.usage.recent()
  live washes = by_local_time(@tallies)
  live busiest = @washes.values().max() else 1

  <title>"Quiet times"</title>
  <hgroup>
    <h1>"Quiet times"</h1>
    <p>
      "How many washes were started in the last four weeks. The fewer, the better your chances."
    </p>
  </hgroup>
  if @tallies.is_empty() {
    <p class="empty">"This will fill in as people check in their washes."</p>
  } else {
    <table aria-label="Washes by day and time">
      <thead>
        <tr>
          <td></td>
          for part in Part.all {
            <th scope="col">{part.label} <small>{part.hours}</small></th>
          }
        </tr>
      </thead>
      <tbody>
        for weekday in weekdays {
          <tr>
            <th scope="row">{locale.weekday_name(weekday, short: true)}</th>
            for part in Part.all {
              count = @washes.get((weekday, part)) else 0
              <td class="heat-{(count * 4).ceil_div(@busiest)}">"{count}"</td>
            }
          </tr>
        }
      </tbody>
    </table>
  }
}
