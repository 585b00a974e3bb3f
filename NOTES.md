# Notes

## Open questions about the spec
- **When is a dryer free if its finished load is still in it?** Nobody can know. The forecast counts it as free when its cycle ends, prefers a dryer that's empty or may be emptied, and says "Probably" in place of "Yes" if the answer hangs on an owner who has to come.
- **Does permission cover a load that's still running?** We took the safer reading: a neighbor has to wait until its time is up.
- **How long does a wet load keep its place in line?** For as long as it's in a washer, and for three hours after it's set aside. Otherwise a basket that went home unrecorded would hold up the forecast for good.
- **Who counts as a resident?** Whoever the superintendent has invited or let in.

## Rules that must always hold
Who may see and do what:
- A visitor, or someone who has joined and hasn't been let in, sees nothing of the laundry room and changes nothing in it.
- A resident sees the whole board, with the name of each load's owner, and can check in loads.
- Only the superintendent lists, edits or removes machines, marks them out of order, and lets people in.
- Nobody but you and the superintendent sees your apartment or your email address.

Loads:
- A machine holds one load, even when two residents claim it together.
- No load goes into a machine that's out of order, and a machine with a load in it can't be removed.
- A load belongs to whoever checked it in, for good.
- Only a load's owner or the superintendent can mark it moved, unless the owner gave permission.
- Even with permission, a neighbor can't stop a running load, take a load off the board, or put one in a dryer when its owner didn't ask for one.
- Only its owner can give or take back that permission.

The forecast:
- Dryers are forecast in the order that washes finish.
- A broken machine is skipped.
- No dryer is promised to two loads at once, or before its present load ends, and no load is dried before it's washed.
