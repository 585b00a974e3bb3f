# Reviews

## 2027-01-08, of 742dd7d
I found three bugs, and none loses data or lets anyone change what isn't theirs. "Wrong machine" did what its ticket asks, apart from the first point for the owner below.

**Tried**
- In scenes, with the real page and server: correcting a load twice, from two tabs, with a lost reply, as it finishes and after a breakdown; a neighbor's open form while the owner changes her load; permission after Cancel, Escape or a reload; a set-aside wash's three hours; outages of the server and of mail; odd names; and the form on a phone.
- On the built server: a correction by a visitor, a neighbor and the superintendent; the same request twice; 150 races of two corrections and a check-in for one washer, each with one winner; a kill and a restart; control characters, line breaks and the longest text in mail; and 210 machines with 182 loads, whose board took 6 ms.

### Bugs, worst first
Washers take 30 minutes, and each wash wants 45 minutes to dry.

**1. The forecast gives a turn to a wash that will have left the line by then.**
- Input: there's one dryer. At 9:00 Cy starts it for 240 minutes, with permission, and Ann starts a wash. She sets it aside at 9:31, so her place ends at 12:31. Read the board at 12:00 and at 12:30. This is the ticket's case 7, if Cy doesn't collect early.
- Right answer: Ann has no turn at 1:00, and a wash that starts at 12:30 has no wait. NOTES.md gives a set-aside wash three hours, and says of the advised start that "if nothing else changes … no earlier minute would do".
- What it did: Ann read "Dryer 1 should be free at 1:00 PM." At 12:31 she left the line with no warning or notice, and couldn't rejoin. At both times the answer was "Not until 1:45 PM. Start at 1:15 PM to skip the wait". Bo started at 12:30 anyway, and when Cy collected at 1:00 the dryer was held for Bo at once.

**2. A resident who's called "you" makes her holds look like everyone's.**
- Input: there's one dryer. Ann changes her name to "you", or to "You", which is a real name. Her wash ends at 9:30 and Bo's at 9:31, and Bo reads the board at 9:32.
- Right answer: Bo can tell that the dryer is held for someone else.
- What it did: his tile for Dryer 1 said "Held for you until 9:40 AM", just as it would for his own hold. Moving his wash there was refused with "Dryer 1 is held for you's load."

**3. Two machines can show the same name.**
- Input: Washer 1 is listed, and the superintendent adds another washer by that name, but with two spaces before the 1.
- Right answer: "Another machine has that name." NOTES.md says that no two share one, and residents tell them apart by name alone.
- What it did: it was accepted, and the board had two tiles that both read "Washer 1".

### For the owner to decide
README.md or NOTES.md allows each of these. I saw each happen, and each could hurt someone.
1. **A wrong dryer can't be corrected once a wash is waiting,** which is when it matters. Cy's load is recorded in Dryer 1 but is really in Dryer 2. When Ann's wash ends, she's told that Dryer 2 is held for it. Cy's form says "No other dryer is free.", and ten minutes later Ann has missed her turn for a dryer that was full. The ticket offers every empty, working machine. Should the hold move to the dryer that the correction empties?
2. **A load stays stopped after it's corrected out of a machine that it was never in.** Ann's wash is recorded in Washer 1, which is marked out of order at 9:05, and she corrects it to Washer 2. It shows "Stopped", she's never told that it has finished, and it gets no turn for a dryer. By 10:35 it blocks Washer 2, though she gave permission. Nothing tells her to enter the time left. Should it carry on?
3. **"Yes" counts on someone moving the washes that are ahead, and doesn't say so.** There's one dryer. Cy's load in it and Ann's wash both end at 9:30, with permission, and she wants 30 minutes. At 9:35 Bo reads "Yes. Dryer 1 will be done in time, and you may empty it.", and starts a wash. Nobody comes. At 10:05 he empties the dryer, and it's held for Ann until 10:15. Should that be "Probably"?
4. **Mail about a hold is still sent after the hold has ended.** With mail down from 9:00 to 10:30, Ann's last email said "Dryer 1 is held for your load for 10 minutes." That hold had ended at 9:40, and the email about her missed turn came before it. Should it be dropped, or give the hold's end?
5. **A resident can pass for the superintendent.** Ann added an invisible character (U+200B) to "Superintendent", took that name, and set Bo's load aside. The board and his notice both said that Superintendent had moved it. Should invisible characters be ignored in names?
6. **Two loads that are each recorded in the other's machine can't be corrected unless a third is free.** The correction is refused with "Washer 2 already has a load in it." Should two owners be able to swap?

## 2027-01-08, a second look, of 6f06066
The code is the same as above, so this looked elsewhere, and doesn't repeat those findings. I found three more bugs. None loses a load, or lets anyone see or change what isn't theirs.

**Tried**
- In scenes, with the real page and server: the advice at different seconds of a minute; inviting twice, joining while invited, and demoting or disabling someone whose page is open; a second person signing in over an open form; a report on a machine that breaks down meanwhile; minutes such as "1:30" and "٣٠"; four odd time zones; ten minutes offline; and a 17-hour outage.
- On the built server: a relay that defers or refuses one resident's mail, which held up nobody else's; ADMIN_EMAIL set to a new, a resident's, a newcomer's and an invited address; an upgrade from ede5508, which kept the loads and began a hold; and going back to that release, a second server on the same folder, a missing folder and a journal cut short, none of which started serving.
- In Chromium, at a phone's size: the board, People and Quiet times; double taps; and a tap just after someone else's change had moved the rows, which was dropped with a notice.

### Bugs, worst first
**1. A wash that's started in the advised minute can wait 45 minutes.**
- Input: there's one dryer, and washers usually take 30 minutes. Cy starts the dryer at 9:00:00 for 45 minutes, and Ann starts a 45-minute wash at 9:00:25 that wants 45 to dry. Both give permission. Bo reads the board from 9:05, and checks in a 30-minute wash at 9:15:40. Nobody else checks in.
- Right answer: a time that works throughout the minute that's shown, or a warning that it may not. NOTES.md says that a wash that's started when the board advises has no wait, and the page shows no seconds.
- What it did: the advice went back and forth while nothing changed. It was "Start at 9:15 AM to skip the wait, if nobody starts before you." at 9:05:05, "Start at 10:00 AM" at 9:05:35, and "Start at 9:15 AM" again at 9:06:05. At 9:15:40, Bo's form said "Dryer 1 should be free at 10:30 AM, 45 min after this wash ends.", and the dryer was later held for Ann. Starting at 9:15:10 gave him no wait. README.md calls this rule proved, but the claim is about the exact moment, and not the minute that's shown.

**2. Sending an invitation again takes away the superintendent's role, with no warning.**
- Input: the superintendent invites Di, and chooses "Make superintendent" before she has accepted. Di loses the mail, so he invites her again, which is what the sign-in screens tell her to ask for. She follows the new link.
- Right answer: Di is still a superintendent, or he's told that she no longer is. He only meant to send a new link, and without the second invitation she does keep the role.
- What it did: Di was a resident, and was refused the list of machines. Her row in People read just "Invited" before the promotion, after it and after the second invitation, so it showed neither change.

**3. Searching People doesn't go by the Role that's shown.**
- Input: Ann is disabled, Bo is a resident and Di is invited. The superintendent searches for "Disabled", "Invited" and "Resident".
- Right answer: Ann, Di and Bo in turn, since those are the words in their Role column.
- What it did: the first two searches found nobody, and "Resident" found all three.

### For the owner to decide
I saw each of these happen. README.md or NOTES.md allows it, or doesn't clearly rule it out.
1. **A stopped load is forecast as if it were still running.** Ann starts the only dryer at 9:00 for 120 minutes. It's marked out of order at 9:05, and as working at 9:10. Its tile says "Stopped", but the chart says "In use", and Bo reads "Not until 11:00 AM", when nothing will happen. He can't nudge her ("That load hasn't finished yet."), and she isn't told that it's mended. Should it count as a dryer that its owner has to empty now?
2. **A wash that's taken out halfway counts as washed.** Five minutes into Ann's 30-minute wash, the superintendent sets it aside, and then marks the leaking washer out of order. The board says "Washed just now", and a dryer is held for it. With her permission, Bo can dry it unrinsed. Had he marked the washer first, it would have been stopped. Should a wash that someone else cuts short be stopped too?
3. **A load that has been in a dryer can't be moved to another.** Dryer 1 is marked out of order a minute into Ann's run, and Dryer 2 is free. She has no "Move to a dryer", and the call is refused with "That load has already gone in a dryer." The same happens after Bo, with permission, dries her wash for 1 minute and sets it aside as "Dried". Checking it in afresh puts it behind every finished wash in line. Should a load that's still wet keep its place?
4. **"Yes" doesn't say that the washer hangs on its owner.** Of two washers, one ends at 9:30 with no permission, and the other at 9:35 with it. At 9:10 Bo reads "Yes. No washer is free until 9:30 AM.", with a wash from 9:30 to 10:00. Nothing in the answer says that he can't start then unless its owner comes. Should it?
5. **A disabled resident is treated as if she could still come.** Ann is disabled while her wash runs, with no permission. The only dryer is held for her for 10 minutes while Bo waits. When he nudges her, he reads "Ann has been told that someone is waiting.", though she can't sign in and got no mail. Should her load leave the line, and the superintendent be told?
6. **"Mark collected" takes one tap, and can't be undone.** Ann has several finished loads, and taps it twice, 0.7 seconds apart. The next row had moved under her finger, so two loads left the board, and a full washer read "Free". Two such taps on "Let in" let in two people. A gap of 0.2 seconds counted once. Should there be an Undo?
7. **The two-hour limit on mail doesn't cover an outage of the server.** Ann's wash ends at 9:30 AM, and the server is down from 9:00 AM to 2:00 AM. She's then sent three emails: that a dryer is held, that her wash "has finished", and that she has missed her turn. Should lateness count from when the wash ended?
