# Reviews

## 2027-01-08, at 9f0882f
I read all the code, and tried the page in scenes and in Chromium: double presses, lost replies, midnight, odd labels, odd addresses against the work domain, random clicks, and each gap that README.md or NOTES.md names. On the built server I tried a stranger, a repeat, 30 people taking or claiming at once, and a kill. With 200 people, a year of days away each, 1,000 flagged containers and 100 reports, the fridge took 54 ms. I found one bug.

### Bug: taken food runs out while its new owner is locked out or away, and the page says that it's paused
**Input.** The office is on UTC, with countdowns of three days.

1. On Monday, March 1, 2027, Ann lists oat milk, Bo flags it, and Ann offers it. She's away March 2 to 12.
2. On Friday, March 12, Cy takes it. It shows "4 days left", safe through March 17.
3. That morning, the admin disables Cy's account. His pause is March 12 to 25.
4. On March 18, Bo opens a list and throws the milk out.

**The right answer.** Step 4 is refused, and the milk stays until Cy's pause is over. It wasn't due when he was disabled. NOTES.md says that the day of the disabling "and the 13 days after it, never count against my food", README.md called that proved, and the People screen tells staff that disabling someone pauses their countdowns.

**What it did.** Disabling Cy cut "4 days left" to "1 day left". On March 16 the card said "Paused while its owner is away". On March 18 it said "Time's up", and Bo threw it out, with Cy still locked out and never mailed.

**Days away do the same.** In step 3, have Cy mark March 15 to 19 as away instead. On March 16, My food says "1 day left. Paused while you're away", and Days away says "Your countdowns stand still on the days you mark". He gets no mail, and the milk is thrown out on March 18, before he's back. Closing the office on March 15 to 17 also ends that way, under "Paused while the office is closed". SPEC.md says that the owner's days away never count. NOTES.md does say that a kept date doesn't move with days away or closed days, but even if the owner wants that, the page mustn't tell Cy that the countdown is paused.

### For the owner to decide
I saw each of these. The rules allow them, but they could hurt someone. Dates are in March 2027, and each starts on Monday the 1st.

- **Should taking due food spare it from a list that's open?** Bo opens his list on the 5th, and Cy then presses "I'll have it". Bo's row just changes from Ann's name to "cy had until Thu, Mar 4", and he throws it out seconds later. A claim or a renewal would have spared it.
- **Should a kept date outlast the leave that it came from?** Ann marks a year away, Cy takes her flagged milk, and she clears those days and takes it back from him. It has "261 days left", through February 29, 2028, though nobody is away. Staff can't shorten that.
- **Should someone who has left hold up a report?** Ann marks a year away, Bo reports some pasta, and the admin disables Ann. It's safe through February 29, 2028. She can't sign in to answer, and nobody can do it for her.
- **Should a possible owner who comes back early be mailed?** Cy is away from the 2nd to the 12th when pasta is reported. He comes in on the 2nd after all, and clears those days at 9 a.m. His countdown runs, but he's never mailed about it.
- **Should a report be able to doom listed food?** Ann lists pasta and goes on leave with her switch on, and Bo reports the same tub. On the 5th it's on both of the cleaner's lists.
- **Should a locked-out owner be warned when the pause ends?** Ann's food is flagged and she's disabled on the 1st. It's due on the 18th, and she has had no mail.
- **Should a cleaner keep Undo after she opens a new list?** The button goes, though the server would still allow it that day. A report is in nobody's history, so then nobody can put it back from the page.
- **Should an owner get to clear their own flag by way of a friend?** Ann flags her own milk, gives it to Cy, takes the flag back, and takes the milk again. She did that three times, with her renewal still unused. Nobody else can flag it meanwhile.
- **Should moving the time zone east leave part of a day?** With one-day countdowns, food is flagged on Monday at 23:30 UTC, and the office moves to Auckland, where it's Tuesday at 12:30. That afternoon is the owner's whole day.
- **Should the server's log name who flagged?** It has the caller's id for each flag.

## 2027-01-08, at abeb4d4
The code is the same as in the review above, so its bug and its questions still stand. I looked where it didn't, and found one small bug. These all went right:

- **Saved data.** I opened four earlier releases' data with this one, then cut short or removed each saved file, reached the folder through a link, and started two servers on it. It kept every container or refused to start.
- **Mail.** A relay on this machine refused two addresses and put off nine. The other four people got their reminders at once, with 100 reports in each.
- **Accounts.** I invited an address that's in use, gave ADMIN_EMAIL a member's address, had two admins disable or demote each other at once, and signed in after someone else in one browser.
- **The page.** I tried five languages in two time zones, odd settings and two people's edits of them, quick presses on a slow or dead network, a list left open for two weeks, and an owner with 500 containers.

I couldn't try `out/backup`, since this toolchain lacks the tool that it's made from.

### Bug: after the time zone moves west, newly flagged or reported food misses its first reminder
**Input.** The office is on UTC, with countdowns of three days.

1. On Monday, March 1, 2027, the admin chooses Pacific/Auckland by mistake.
2. At 20:30 UTC, which is 09:30 on Tuesday there, the admin puts it back to UTC. Nobody has had a reminder, since nothing is flagged.
3. Bo then flags Ann's curry, and reports some pasta. Both are safe through Thursday, March 4.

**The right answer.** On Tuesday at 8 a.m., Ann is mailed about the curry and everyone about the pasta, as they are without step 1. NOTES.md says that an owner is mailed "on each day that counts toward one of their countdowns", and that a possible owner's reminder describes a report on the first day that counts for them. Tuesday counts, and the server and the relay were up throughout.

**What it did.** Nobody was mailed on Tuesday. Ann was mailed about the curry on Wednesday and Thursday, but nobody was ever mailed about the pasta, and Bo threw it out on Friday. With one-day countdowns, Ann's curry was thrown out on Wednesday, and she had had no mail at all.

### For the owner to decide
I saw each of these, and the rules allow them. Dates are in March 2027, and each starts on Monday the 1st.

- **Should a mistaken claim cost the real owner her days?** Ann is away from the 2nd to the 19th, so her unlisted pasta is safe through the 24th. Cy claims it by mistake, and can't make it unclaimed again. It's flagged on the 9th and thrown out on the 15th, on his days. Ann comes back to no question and no history.
- **Should a report's only mail be sent late rather than dropped?** Pasta is reported, and the relay is down until 1 a.m. on the 3rd. Nobody is ever mailed about it, and it's thrown out on the 5th. The Fridge screen has no alert for an unanswered report, and the "My food" link has no count.
- **Should disabling an admin end the invitations that they sent?** Ann, an admin, invites a second address of hers as an admin, and is then disabled. She accepts two days later, and disables the admin who disabled her.
- **Should a disabled colleague be able to join again?** With the work domain set, Ann is disabled and joins as ann+2@example.com. That works for as long as she gets her mail.
- **Should a colleague be able to learn of leave that hasn't begun, unseen?** Ann marks the 3rd to the 26th as away. Bo flags her curry, reads "safe through" March 30, and takes the flag back. She gets no mail, and no trace is left on her card.
- **Should a far-off date show its year?** Ann marks a year away, and pasta is reported. On the 11th its card says "3 days left. Safe through Fri, Mar 3". That's in 2028, but reads as last week.
- **Should a work domain that can match no address be refused?** "example.com,other.com" is saved with no warning, and di@example.com then can't join. "*.example.com" is saved too.
