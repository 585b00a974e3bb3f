# Notes

## Rules that must always hold
Who may see and do what:
- A resident is someone whom the superintendent has invited or let in. A visitor, or someone who is waiting to be let in, sees nothing of the laundry room and changes nothing in it.
- A resident sees the whole board, with the name of each load's owner, and can check in loads.
- Only the superintendent lists, edits or removes machines, marks them out of order, and lets people in. A washer is never turned into a dryer, or a dryer into a washer.
- The server's own timers change no load or machine.
- A report is made in your own name, and only the superintendent can clear it.
- Only you or the superintendent may change your name, apartment or choice of mail.
- Once let in, nobody can rename themselves to the name of another person who's let in and not disabled, or to "Superintendent" unless they are one. So a second superintendent can't take that name while another has it.
- Nobody but you and the superintendent sees your apartment or your email address, and nobody but you sees your notices.

Loads:
- A machine holds one load, even when two residents claim it together.
- A load is washed in a washer and dried in a dryer. It begins in a machine, and unless it's corrected, the only other that it goes on to is a dryer, after its wash.
- No load goes into a machine that's out of order, or is run again in one. A machine with a load in it can't be removed.
- A load belongs to whoever checked it in, for good.
- Only a load's owner or the superintendent can mark it moved, unless the owner gave permission, which only the owner can give or take back. With permission, a neighbor can only take a finished load out of its machine and set it aside, or put a finished wash in a dryer. They can't stop a running load, run one again, change its time or take it off the board.
- Nobody but its owner, not even the superintendent, puts a load in a dryer when its owner didn't ask for one, or for longer than they asked. Others may enter fewer minutes, and the superintendent can lengthen any run afterward, since that's how a wrong time is corrected.
- A load is stopped if its machine is marked out of order before it finishes, even by mistake. It's then neither finished nor in line until it's run again, by entering its time left or moving it to a dryer. That's so even if the machine is mended, or the load is set aside or corrected out of it.
- A load that's set aside records which account really did that, and when.
- Only a load's owner can correct its machine, and that changes nothing else about it. It keeps its timer, its place in line, its missed turn and its nudge, and isn't counted again in quiet times.

Holds:
- Whenever a working dryer is empty and not held, it's held for the first finished wash in line that has no hold.
- A hold joins one empty, working dryer to one finished wash in line, for 10 minutes at most, and neither has a second hold.
- No load goes into a dryer that's held for another, even when people act together. Nor does one take a dryer that isn't held for it while a finished wash ahead of it in line has no hold, and a load that isn't in line is behind them all. The one exception to both is a correction from a working dryer to a held one, when the hold moves to the dryer that's emptied, in the same step. That's the only way that a hold moves, and a correction never costs anyone a hold, or changes when one ends.
- A wash misses its turn only when its 10 minutes are up, even during an outage, or when its owner or the superintendent passes. It's then out of the line until its owner rejoins, or it's run again. Rejoining takes nobody's hold.

The forecast:
- Held loads come first, each in its own dryer, from now. The rest are forecast in the order that washes finish, but no wash gets a turn that begins once it will have left the line.
- No time on the board counts on a machine that's broken or blocked. A machine is blocked if it holds a load that a neighbor may not move, and whose time was up an hour or more ago. A stopped load counts from when it would have ended.
- No load waits while a working dryer that isn't blocked stands idle. A held dryer counts as in use.
- No dryer is promised to two loads at once, or before its present load ends, and no load is dried before it's washed.
- "Yes" never hangs on an owner coming to empty a dryer. The answer is "Probably" if one has to empty your dryer, or that of any wash ahead of yours, even when a third dryer might be free.
- A wash that's started at any second of the advised minute has no wait, if nothing else changes, and that's true of no earlier minute. The advice mentions owners if it hangs on one at any second of that minute.

## Other rules that a user would notice
Loads:
- A cycle is from 1 to 240 minutes. Its owner or the superintendent can change the time left, or give a finished load another run. To run it again in another machine of the same kind, its owner marks it collected and checks it in afresh.
- Permission to move a load is off until its owner turns it on, at each check-in.
- A finished load holds its machine until it's marked collected, set aside or moved to a dryer.
- A load that's set aside stays on the board, with where it is and who put it there, until it's marked collected. Someone who has 20 set aside can't check in another.
- Of the finished loads, those that hold a machine come first, and then those that have waited longest.
- "Wrong machine" corrects a load that's in a machine, whether it's running, finished or stopped. It offers the other empty, working machines of that kind, in the board's order, but no held dryer if its own is out of order. Any other is refused with the reason.
- A neighbor can nudge an owner once for each run, when its time is up and it's still in its machine. The owner isn't told by whom.
- The form for setting aside a working dryer's load says whom that dryer will then be held for. The form for checking in to a dryer reminds you of your own finished washes that want one.

The line:
- A wash that wants a dryer is in line for as long as it's in a washer, even a blocked one, and for three hours after it's set aside, unless it's stopped or misses its turn. Washes that finish at the same moment go in the order that they were checked in.
- A set-aside wash that gets no turn before its three hours end is left off the chart and its list. Those behind it move up, and it isn't ahead of a new wash. Its owner reads "No dryer is expected before it leaves the line at 12:31 PM.", unless every dryer is broken or blocked, when no wash has a forecast. It's still in line until then, and gets a hold if a dryer is emptied early.
- Of several empty dryers, the first on the board is held first. Holds begin and end with no page open, and one that begins late, after an outage, still gets 10 minutes.
- If a set-aside wash's three hours will cut its hold short, the hold shows that end, and its notice gives the real minutes, rounded up. It then ends with no missed turn and no further notice.
- A hold also ends with no missed turn if its load goes in a dryer, is run again or otherwise leaves the line, or if its dryer is marked out of order or removed. Setting the load aside keeps it.
- A held load may also go in any empty, working dryer that isn't held, and so may one that missed its turn.
- "Pass" is refused from a screen that still shows a hold on the dryer that it has moved from.
- A wash that rejoins goes back to its place by when it finished. That's refused if it would still be out of the line, and doesn't renew the three hours of one that's set aside.

The answer:
- It's for the washer that's free first, of those that work and aren't blocked, run for its usual minutes. That wash goes behind the held loads, and any with a turn that finish no later.
- A dryer that isn't blocked counts as free when its cycle ends, even with its load still in it, and there's no wait if that's within the clock minute in which the wash ends. The forecast prefers a dryer that's empty or may be emptied.
- The verdict and the check-in form go by the exact moment, and the advice by whole clock minutes.
- If there's no time to give, the answer is the first of these that's true: "No washer is working", "No dryer is working", "Not until a washer is emptied" and "Not until a dryer is emptied".
- Whether a machine is blocked goes by the present moment, and is never forecast. Its tile and the chart say "Left over an hour", as well as "Out of order" if it's both.

Notices and reports:
- An owner is told when their load finishes, when someone else moves, retimes or clears it, and when its machine is marked out of order. They're also told when a dryer is held for it, when that hold runs out, when someone else passes, and when that dryer is marked out of order or removed. A correction is told only to the owner of a hold that it moves, even if she made it.
- The latest 30 notices are kept. Each is emailed too, unless by then its reader has turned that off or is no longer let in, or the notice is over two hours old.
- A reported problem shows on the machine, without a name, until the superintendent dismisses it or marks the machine out of order. Several are in the order of their text, which says nothing of who made them. A report doesn't change the forecast.
- The superintendent is told of a report, but not when its maker changes it. The new text replaces the old, and the page says to tell them if it's urgent.

Names and people:
- No two machines share a name. Names are compared without their capitals or any spaces at either end, and an accent is the same however it was typed. Spaces inside a name count.
- People's names are compared in that way, but without any of their spaces. Keeping your own, or changing only its capitals and spaces, is never refused. Nor is a name that's given on joining, in an invitation or while waiting to be let in, so two people may share one.
- A change of role never changes a name, and isn't refused because of one. Someone who renames themselves "Superintendent" a moment before they're let in keeps that name, and so does a superintendent who's made a resident. The app gives nobody else a way to change it, though they can be disabled.
- Wherever the page would call the reader "you" or "You", and nowhere else, a neighbor of that name has " (a neighbor)" after it.
- Inviting someone again sends a new link and keeps their role, and a withdrawn invitation's role goes with it. In People, an invited superintendent's row says "Invited as superintendent".

Times:
- Times are in the reader's own zone.
- Quiet times counts the washes of the last four weeks, without names.
