# Notes

## Open questions
There are none.

## Rules that must always hold
Who may see and do what:

- A visitor sees nothing but the sign-in form.
- Anyone who can reach the site and confirm an email address can join, until staff set a work email domain. After that, other addresses need an invitation.
- Once someone is disabled or demoted, no waiting invitation of theirs lets anyone in. Each is withdrawn, and enabling or promoting them brings none back.
- An invitation belongs to whoever sent it last. One that was sent before the app saved senders is nobody's, and stays.
- Every colleague sees each container in the fridge, whose it is, and how its countdown stands. Any of them may flag a container, and any of them may clean the fridge.
- Only its owner can list a container as theirs, edit it, renew it or take it out.
- Nobody lists, claims or takes more than 500 containers, counting those in their history. There's no limit for the whole office.
- Only its owner, or the cleaner who threw it out, can put a container back, and only on the day that it left. It keeps its flag, its renewal and any offer.
- Only you can mark your days away or open your calendar. Others see just what a countdown shows: the days that are left, whether its owner is away today, and the day that it ends.
- Only staff and admins can change the office's settings and closed days. Apart from disabling its owner, they have no more power over food than anyone else.

Countdowns:

- Food is thrown out only after it was flagged, and its owner has since had all of the countdown's working days. So the listed food of someone on long leave stays, and nobody can overrule that.
- A countdown is three whole working days, unless staff choose another length from 1 to 10.
- Weekends, the owner's days away, their paused days and days when the office is closed never count, however the food became theirs. Nor does the day of the flag, or a day that isn't over.
- A countdown keeps the day and the length that it began with, apart from a taker's extra days, even if the time zone moves east. No change of settings makes it end sooner than it would have under those that it began with.
- Food is never due on or before its "safe through" date. That date comes forward only if its owner or a possible owner clears a day away, a possible owner answers "Not mine", or staff reopen a closed day.
- Marking or clearing days changes just those days. A closed day can't be reopened once it has begun, even if a change of time zone puts the date back, since that would shorten countdowns.
- Staff may reopen a closed day that hasn't begun. It then counts for everyone who isn't away or paused that day, so "safe through" comes forward, and the next reminder has the new date.
- A container is renewed at most once, however often it changes hands, and only while it's flagged. A renewal is dated today and clears the flag, and the container can't be flagged in the seven days after that.
- An owner may list the same food again, on trust. It's then a new container, with no flag and a renewal of its own.
- A flag shows at once. It's cleared only by a renewal, which a claim is too, or by the colleague who raised it.
- Nobody is shown who flagged a container, not even an admin. You're only shown which flags on other people's food are yours. It's no secret from whoever can read the server's data or log.

Disabled accounts:

- The day on which my account is disabled, and the 13 days after it, never count against my food, whether the flag came before or after. This **pause** starts on the office's date at that moment.
- Disabling or enabling an account never brings anyone's "safe through" date forward, and changes nobody else's countdown. A report that's waiting for that person waits out their pause too.
- Days before a pause still count, so food that was due stays due. Days after it count too, even if the account is still disabled.
- A pause always runs its full length. Enabling the account, clearing days away, changing the settings and restarting don't move or shorten it.
- Disabling an account that's already disabled starts no pause, and nor does an attempt that's refused. Enabling it and disabling it again starts another, and the earlier one's days still don't count.
- Colleagues see a paused day just as they see a day away. A pause leaves its owner's own days away as they were.

Unlisted food:

- Unclaimed food is thrown out only after every possible owner has had all of their working days, or has said that it isn't theirs. Nobody can answer for anyone else, not even an admin.
- Any colleague can **report** a container, unless 100 unclaimed ones are in the fridge. It's flagged at once, has no owner, and counts toward nobody's 500. Undo may bring back a 101st.
- Nobody is shown who reported a container. Only they can withdraw it, while it's unclaimed and in the fridge, and it then vanishes.
- Until it's claimed, nobody can edit it, renew it, offer it, take it out or clear its flag.
- Its **possible owners** are fixed when it's reported: everyone who can sign in then, and anyone whose pause isn't over yet, even if a change of time zone means that it's still to begin. Someone who is only invited isn't one, unless they have such a pause. Each has their own countdown from the report.
- "Not mine" drops that person's countdown for good. However many answer, it still waits for the countdown of someone who is never away.
- Only you can set your switch "No unlisted food is mine", which starts off. It answers all present reports, and each new one while it's on. Turning it off takes no answer back.
- Its card shows the latest "safe through" and the most days left among the countdowns that remain. Nobody is shown who else has answered, who is being waited for, or that a possible owner is away today.
- Any colleague with fewer than 500 containers can **claim** it while it's in the fridge, and the first claim wins. It's then their ordinary container, and the claim was its one renewal.
- Only the cleaner who threw it out can put it back, and it keeps its answers. Thrown out, it's in nobody's history, and is forgotten after 30 days.

Giving food away:

- Listed food changes hands only when its owner has offered it, and the taker has asked for it themselves. Not even an admin can do either for someone else.
- A container starts as not offered. While it's in the fridge, its owner can **offer** it as "Up for grabs" or take that back, and repeating either does nothing. Every colleague sees the offer.
- Until it's taken it's still its owner's. Editing, flagging, renewing, taking out and throwing out don't end the offer.
- While it's offered and in the fridge, any other colleague with fewer than 500 containers can **take** it. The first wins, and the offer ends.
- It's then the taker's as it stands, with its label, its days in the fridge, any flag, and its renewal, used or unused. Taking it isn't a renewal. It isn't in the giver's history, and the taker may offer it again.
- Its countdown then runs on the taker's working days since the flag, and the reminders go to them.
- Taking food never brings its "safe through" date forward. If the taker's countdown would end sooner, it gets **extra days**: just enough of the taker's working days to end on or after that date.
- Extra days are worked out afresh at each taking, and end with the flag. They count like any others, so days off move the end later, and clearing those brings it forward.
- Food that was taken before there were extra days keeps at least the date that it had.

Cleaning:

- Every container in the fridge is on exactly one of the cleaner's two lists, and a new list has all that's due.
- A container is marked as thrown out only from the list that its cleaner has open, and only if it was there to throw out when she opened it.
- A container that was renewed or claimed after she opened her list can't be marked as thrown out from that list, even if a second countdown has run out since.

## Other rules that a user would notice
- Days change at midnight in the office's time zone, which is UTC until staff choose one. If they change it during a countdown, the flag keeps its date, and a day counts once it's over in both the old zone and the new one. Undo lasts until midnight in the zone that the office had when the container left. A renewal's week ends by the current zone.
- An owner can still renew a container or take it out after its countdown has ended, until it's thrown out.
- A container has one flag at a time. Editing its label doesn't affect the flag.
- You may flag your own food, but can't take that flag back, since that would be a second way to renew. That goes by who owns it now, so a flagger who takes the food can't either, and one who gives it away can.
- Days away are taken on trust, and can be marked from 60 days back to a year ahead. A closed day can be marked as away too.
- A container that has left the fridge stays in its owner's history for 30 days. Once it's too late for Undo, "Add again" lists it as a new container, on trust that the food is new.
- Going from admin to staff is a demotion too, and withdraws even the invitations that staff may send. A withdrawn invitation leaves the People screen, and its address can be invited anew. Someone who asks for a lost link again keeps the same sender.
- Staff are warned that anyone can join only until they change any setting.
- A cleaner has one list open at a time, on all her devices. Several people can clean at once.
- On every day of a pause, even a weekend or a day away, an owner who is back is told that it's because their account was disabled. The People screen tells staff of the pause.
- An owner is mailed at 8 a.m. on each day that counts toward one of their countdowns, unless their account is disabled. A mail that's held up goes later that day, or is dropped. The countdown runs whether or not the mail arrives.
- A possible owner who hasn't answered is asked on My food, with their own last day, even once that has passed. Their reminder describes the container only on the first day that counts for them, as their calendar stands that morning, and leaves out its note. Flagged and reported food share one mail.
- Each container takes one line of a reminder. Each run of line breaks or other control characters in its name is shown there as one space, and the name is saved as it was typed. Marks that set the direction of text are left alone.
- When a change of time zone brings a date round again, its reminders go again at 8 a.m., or within 15 minutes if that has passed. Someone who was already mailed for that date is mailed again only if there's food that no earlier mail of that date named. That mail lists all of the day's food.
- "Not mine" changes nothing, and isn't refused, if you've already answered or were never asked. The switch also answers for what's been thrown out, in case that's undone.
- A claimed container's days in the fridge count from its report.
- A taker sees their extra days as "Extra time" on My food, broken by any days that are away, closed or paused. Colleagues aren't told how many there are, which would give away past days off.
- Food that was taken before there were extra days has as many as would reach its kept date with no days off. So any days that its taker has had off since the flag move it past that date.
- Food that's due can be taken, and stays due if the taker has had the countdown's days too, with any extra ones. It can then still be thrown out from a list that's open.
- "I'll have it" is refused if the label has changed since it was shown.
