# Notes

## Open questions about the spec
None.

### Settled by the owner
- **When is a dryer free if its finished load is still in it?** When its cycle ends, unless it's blocked. The forecast prefers a dryer that's empty or may be emptied. It says "Probably" in place of "Yes" if an owner has to come and empty your dryer, or that of any wash ahead of yours, even when a third dryer might be free.
- **Does permission cover a load that's still running?** No. A neighbor has to wait until it has finished, and one that a breakdown stopped hasn't.
- **Does a load carry on if its machine is marked out of order, and then as working?** No. A mistaken mark isn't undone, and the time left is entered again.
- **May someone else dry a load for longer than its owner asked?** No. The owner's minutes are the most that anyone else may start a dryer for. They may enter fewer, and the superintendent can still lengthen any run afterward, since that's how a wrong time is corrected. The owner is told of each.
- **How long does a wet load keep its place in line?** For as long as it's in a washer, even a blocked one, and for three hours after it's set aside, unless it misses its turn.
- **Is the superintendent told when someone changes their report?** No. The new text replaces the old on the machine, and the page says to tell them if it's urgent.
- **Who counts as a resident?** Whoever the superintendent has invited or let in.
- **May a second superintendent rename themselves "Superintendent"?** Not while another has that name, since it's then a neighbor's too.
- **Is letting someone in refused if their name has just changed?** No. Someone who renames themselves "Superintendent" a moment before they're let in keeps that name, and so does a superintendent who's made a resident. Nobody else can change it for them, though they can be disabled.
- **Does a hold say so if it's going to be cut short?** Yes. If a set-aside wash's three hours will end first, its hold shows that end, and its notice gives the real minutes, rounded up. It then ends with no missed turn and no further notice.
- **Does a hold that runs out during an outage count as a missed turn?** Yes. Its owner is told, and can rejoin.
- **May a load be corrected to a dryer that's held?** Yes, if the dryer that it's recorded in works. The hold moves to that one.
- **Is a load still stopped if it's corrected out of the machine that broke down?** Yes, though it may never have been in that machine. Its owner can enter the time left, which may change its place in line.

## Rules that must always hold
Who may see and do what:
- A visitor, or someone who has joined and hasn't been let in, sees nothing of the laundry room and changes nothing in it.
- A resident sees the whole board, with the name of each load's owner, and can check in loads.
- Only the superintendent lists, edits or removes machines, marks them out of order, and lets people in.
- A washer is never turned into a dryer, or a dryer into a washer.
- A report is made in your own name, and only the superintendent can clear it.
- Once let in, nobody can rename themselves to the name of another person who's let in and not disabled, or to "Superintendent" unless they are one.
- Nobody but you and the superintendent sees your apartment or your email address, and nobody but you sees your notices.

Loads:
- A machine holds one load, even when two residents claim it together.
- A load is washed in a washer and dried in a dryer.
- No load goes into a machine that's out of order, and a machine with a load in it can't be removed.
- A load belongs to whoever checked it in, for good.
- Only a load's owner or the superintendent can mark it moved, unless the owner gave permission.
- With permission, a neighbor can only take a finished load out of its machine and set it aside, or put a finished wash in a dryer. They can't stop a running load, run one again, change its time or take it off the board.
- Nobody but its owner, not even the superintendent, puts a load in a dryer when its owner didn't ask for one, or for longer than they asked.
- A load that a breakdown stopped isn't finished until it's run again, even if its machine is mended or corrected, or it's set aside.
- A load that's set aside records which account really did that, and when.
- Only its owner can give or take back that permission.
- Only a load's owner can correct its machine.
- A correction changes nothing about a load but the machine that it's in.
- A correction never costs anyone a hold, or changes when one ends.

Holds:
- Whenever a working dryer is empty and not held, it's held for the first finished wash in line that has no hold.
- No load goes into a dryer that's held for another, even when people act together.
- A hold joins one empty, working dryer to one finished wash in line, for 10 minutes at most, and neither has a second hold.
- No load takes a dryer that isn't held for it while a finished wash ahead of it in line has no hold. A load that isn't in line is behind them all.
- The only exception to those two rules about who may take a dryer is a correction from a working dryer to a held one. The hold moves to the dryer that's emptied, in the same step. That's the only way that a hold moves.
- A wash misses its turn only when its 10 minutes are up, or its owner or the superintendent passes. It's then out of the line until its owner rejoins, or it's run again. Rejoining takes nobody's hold.

The forecast:
- Held loads come first, each in its own dryer, from now. The rest are forecast in the order that washes finish.
- A broken machine is skipped.
- No time on the board counts on a blocked machine. That's one that holds a load that a neighbor may not move, and whose time was up an hour or more ago. A load that a breakdown stopped counts from when it would have ended.
- The forecast gives no wash a turn that begins once it will have left the line.
- No load waits while a working dryer that isn't blocked stands idle. A held dryer counts as in use.
- A wash that a breakdown stopped is never in line until it's run again, wherever it is.
- No dryer is promised to two loads at once, or before its present load ends, and no load is dried before it's washed.
- "Yes" never hangs on an owner coming to empty a dryer.
- A wash that's started at any second of the advised minute has no wait, if nothing else changes, and that's true of no earlier minute. The advice mentions owners if it hangs on one at any second of that minute.

## Other rules that a user would notice
- A cycle is from 1 to 240 minutes. Its owner or the superintendent can change the time left, or give a finished load another run.
- Permission to move a load is off until its owner turns it on, at each check-in.
- A finished load holds its machine until it's marked collected, set aside or moved to a dryer.
- A load that's set aside stays on the board, with where it is and who put it there, until it's marked collected. Someone who has 20 set aside can't check in another.
- Of the finished loads, those that hold a machine come first, and then those that have waited longest.
- The answer at the top is for the washer that's free first, of those that work and aren't blocked, run for its usual minutes.
- Whether a machine is blocked goes by the present moment, and is never forecast. Its tile and the chart say "Left over an hour", as well as "Out of order" if it's both.
- If the answer has no time to give, it's the first of these that's true: "No washer is working", "No dryer is working", "Not until a washer is emptied" and "Not until a dryer is emptied".
- The verdict and the check-in form go by the exact moment, and the advice by whole clock minutes.
- A dryer that's free within the clock minute in which a wash ends counts as no wait.
- Of several empty dryers, the first on the board is held first. Holds begin and end with no page open, and one that begins late, after an outage, still gets 10 minutes.
- A held load may also go in any empty, working dryer that isn't held, and so may one that missed its turn.
- A hold ends with no missed turn if its load goes in a dryer, is run again or otherwise leaves the line, or if its dryer is marked out of order or removed. Setting the load aside keeps it.
- A wash that rejoins goes back to its place by when it finished. That's refused if it would still be out of the line, and doesn't renew the three hours of one that's set aside.
- The form for setting aside a working dryer's load says whom that dryer will then be held for. The form for checking in to a dryer reminds you of your own finished washes that want one.
- Washes that finish at the same moment go in the order that they were checked in.
- A wash that won't need a dryer isn't in the line.
- A set-aside wash gets no turn that would begin at or after the end of its three hours. Those behind it move up, it isn't ahead of a new wash, and it's left off the chart and its list. Its owner reads "No dryer is expected before it leaves the line at 12:31 PM.", unless every dryer is broken or blocked, when no wash has a forecast. It's still in line until then, and gets a hold if a dryer is emptied early.
- "Wrong machine" corrects a load that's in a machine, whether it's running, finished or stopped. It offers the other empty, working machines of that kind, in the board's order, but no held dryer if its own is out of order. Any other is refused with the reason. The load keeps its hold, its missed turn and its nudge. It isn't a new run, and isn't counted again in quiet times. Nobody is told, except the owner of a hold that moves, even if she made the correction.
- "Pass" is refused from a screen that still shows a hold on the dryer that it has moved from.
- To run a load again in another machine of the same kind, its owner marks it collected and checks it in afresh.
- An owner can be nudged once for each run, when its time is up, and isn't told by whom.
- An owner is told when their load finishes, when someone else moves, retimes or clears it, and when its machine is marked out of order. They're also told when a dryer is held for it, when that hold moves or runs out, when someone else passes, and when that dryer is marked out of order or removed. The latest 30 notices are kept. Each is emailed too, unless by then they've turned that off or are no longer let in, or it's over two hours late.
- A reported problem shows on the machine, without a name, until the superintendent dismisses it or marks the machine out of order. Several are in the order of their text, which says nothing of who made them. A report doesn't change the forecast.
- No two machines share a name.
- Inviting someone again sends a new link and keeps their role, and a withdrawn invitation's role goes with it. In People, an invited superintendent's row says "Invited as superintendent".
- People's names are compared without their capitals and spaces. Keeping your own, or changing only those, is never refused. Nor is a name that's given on joining, in an invitation or while waiting to be let in, so two people may share one.
- Wherever the page would call the reader "you" or "You", a neighbor of that name, compared in that way, has " (a neighbor)" after it. She isn't marked anywhere else, such as in a notice or after "moved by".
- Quiet times counts the washes of the last four weeks, without names. Times are in the reader's own zone.
