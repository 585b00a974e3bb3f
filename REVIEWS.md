# Reviews

## 2027-01-08, of 742dd7d
I found three bugs, and none loses data or lets anyone change what isn't theirs. "Wrong machine" did what its ticket asks, apart from the first point for the owner below.

**Tried**
- In scenes, with the real page and server: correcting a load twice, from two tabs, with a lost reply, as it finishes and after a breakdown; a neighbor's open form while the owner changes her load; permission after Cancel, Escape or a reload; a set-aside wash's three hours; outages of the server and of mail; odd names; and the form on a phone.
- On the built server: a correction by a visitor, a neighbor and the superintendent; the same request twice; 150 races of two corrections and a check-in for one washer, each with one winner; a kill and a restart; control characters, line breaks and the longest text in mail; and 210 machines with 182 loads, whose board took 6 ms.

### Bugs, worst first
Washers take 30 minutes, and each wash wants 45 minutes to dry.

**1. The forecast gives a turn to a wash that will have left the line by then.**
- Input: there's one dryer. At 9:00 Cy starts it for 240 minutes, with permission, and Ann starts a wash. She sets it aside at 9:31, so her place ends at 12:31. Read the board at 12:00 and at 12:30. This is the ticket's case 7, if Cy doesn't collect early.
- Right answer: Ann has no turn at 1:00, and a wash that starts at 12:30 has no wait. NOTES.md gives a set-aside wash three hours, and says of the advised start that "if nothing else changes … no earlier minute would do".
- What it did: Ann read "Dryer 1 should be free at 1:00 PM." At 12:31 she left the line with no warning or notice, and couldn't rejoin. At both times the answer was "Not until 1:45 PM. Start at 1:15 PM to skip the wait". Bo started at 12:30 anyway, and when Cy collected at 1:00 the dryer was held for Bo at once.

**2. A resident who's called "you" makes her holds look like everyone's.**
- Input: there's one dryer. Ann changes her name to "you", or to "You", which is a real name. Her wash ends at 9:30 and Bo's at 9:31, and Bo reads the board at 9:32.
- Right answer: Bo can tell that the dryer is held for someone else.
- What it did: his tile for Dryer 1 said "Held for you until 9:40 AM", just as it would for his own hold. Moving his wash there was refused with "Dryer 1 is held for you's load."

**3. Two machines can show the same name.**
- Input: Washer 1 is listed, and the superintendent adds another washer by that name, but with two spaces before the 1.
- Right answer: "Another machine has that name." NOTES.md says that no two share one, and residents tell them apart by name alone.
- What it did: it was accepted, and the board had two tiles that both read "Washer 1".

### For the owner to decide
README.md or NOTES.md allows each of these. I saw each happen, and each could hurt someone.
1. **A wrong dryer can't be corrected once a wash is waiting,** which is when it matters. Cy's load is recorded in Dryer 1 but is really in Dryer 2. When Ann's wash ends, she's told that Dryer 2 is held for it. Cy's form says "No other dryer is free.", and ten minutes later Ann has missed her turn for a dryer that was full. The ticket offers every empty, working machine. Should the hold move to the dryer that the correction empties?
2. **A load stays stopped after it's corrected out of a machine that it was never in.** Ann's wash is recorded in Washer 1, which is marked out of order at 9:05, and she corrects it to Washer 2. It shows "Stopped", she's never told that it has finished, and it gets no turn for a dryer. By 10:35 it blocks Washer 2, though she gave permission. Nothing tells her to enter the time left. Should it carry on?
3. **"Yes" counts on someone moving the washes that are ahead, and doesn't say so.** There's one dryer. Cy's load in it and Ann's wash both end at 9:30, with permission, and she wants 30 minutes. At 9:35 Bo reads "Yes. Dryer 1 will be done in time, and you may empty it.", and starts a wash. Nobody comes. At 10:05 he empties the dryer, and it's held for Ann until 10:15. Should that be "Probably"?
4. **Mail about a hold is still sent after the hold has ended.** With mail down from 9:00 to 10:30, Ann's last email said "Dryer 1 is held for your load for 10 minutes." That hold had ended at 9:40, and the email about her missed turn came before it. Should it be dropped, or give the hold's end?
5. **A resident can pass for the superintendent.** Ann added an invisible character (U+200B) to "Superintendent", took that name, and set Bo's load aside. The board and his notice both said that Superintendent had moved it. Should invisible characters be ignored in names?
6. **Two loads that are each recorded in the other's machine can't be corrected unless a third is free.** The correction is refused with "Washer 2 already has a load in it." Should two owners be able to swap?
