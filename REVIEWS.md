# Reviews

## 2027-01-08, at 9f0882f
I read all the code, and tried the page in scenes and in Chromium: double presses, lost replies, midnight, odd labels, odd addresses against the work domain, random clicks, and each gap that README.md or NOTES.md names. On the built server I tried a stranger, a repeat, 30 people taking or claiming at once, and a kill. With 200 people, a year of days away each, 1,000 flagged containers and 100 reports, the fridge took 54 ms. I found one bug.

### Bug: taken food runs out while its new owner is locked out or away, and the page says that it's paused
**Input.** The office is on UTC, with countdowns of three days.

1. On Monday, March 1, 2027, Ann lists oat milk, Bo flags it, and Ann offers it. She's away March 2 to 12.
2. On Friday, March 12, Cy takes it. It shows "4 days left", safe through March 17.
3. That morning, the admin disables Cy's account. His pause is March 12 to 25.
4. On March 18, Bo opens a list and throws the milk out.

**The right answer.** Step 4 is refused, and the milk stays until Cy's pause is over. It wasn't due when he was disabled. NOTES.md says that the day of the disabling "and the 13 days after it, never count against my food", README.md called that proved, and the People screen tells staff that disabling someone pauses their countdowns.

**What it did.** Disabling Cy cut "4 days left" to "1 day left". On March 16 the card said "Paused while its owner is away". On March 18 it said "Time's up", and Bo threw it out, with Cy still locked out and never mailed.

**Days away do the same.** In step 3, have Cy mark March 15 to 19 as away instead. On March 16, My food says "1 day left. Paused while you're away", and Days away says "Your countdowns stand still on the days you mark". He gets no mail, and the milk is thrown out on March 18, before he's back. Closing the office on March 15 to 17 also ends that way, under "Paused while the office is closed". SPEC.md says that the owner's days away never count. NOTES.md does say that a kept date doesn't move with days away or closed days, but even if the owner wants that, the page mustn't tell Cy that the countdown is paused.

### For the owner to decide
I saw each of these. The rules allow them, but they could hurt someone. Dates are in March 2027, and each starts on Monday the 1st.

- **Should taking due food spare it from a list that's open?** Bo opens his list on the 5th, and Cy then presses "I'll have it". Bo's row just changes from Ann's name to "cy had until Thu, Mar 4", and he throws it out seconds later. A claim or a renewal would have spared it.
- **Should a kept date outlast the leave that it came from?** Ann marks a year away, Cy takes her flagged milk, and she clears those days and takes it back from him. It has "261 days left", through February 29, 2028, though nobody is away. Staff can't shorten that.
- **Should someone who has left hold up a report?** Ann marks a year away, Bo reports some pasta, and the admin disables Ann. It's safe through February 29, 2028. She can't sign in to answer, and nobody can do it for her.
- **Should a possible owner who comes back early be mailed?** Cy is away from the 2nd to the 12th when pasta is reported. He comes in on the 2nd after all, and clears those days at 9 a.m. His countdown runs, but he's never mailed about it.
- **Should a report be able to doom listed food?** Ann lists pasta and goes on leave with her switch on, and Bo reports the same tub. On the 5th it's on both of the cleaner's lists.
- **Should a locked-out owner be warned when the pause ends?** Ann's food is flagged and she's disabled on the 1st. It's due on the 18th, and she has had no mail.
- **Should a cleaner keep Undo after she opens a new list?** The button goes, though the server would still allow it that day. A report is in nobody's history, so then nobody can put it back from the page.
- **Should an owner get to clear their own flag by way of a friend?** Ann flags her own milk, gives it to Cy, takes the flag back, and takes the milk again. She did that three times, with her renewal still unused. Nobody else can flag it meanwhile.
- **Should moving the time zone east leave part of a day?** With one-day countdowns, food is flagged on Monday at 23:30 UTC, and the office moves to Auckland, where it's Tuesday at 12:30. That afternoon is the owner's whole day.
- **Should the server's log name who flagged?** It has the caller's id for each flag.
