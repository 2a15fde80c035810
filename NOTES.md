# Notes

## Open questions
There are none.

## Rules that must always hold
Who may see and do what:

- A visitor sees nothing but the sign-in form.
- Anyone who can confirm an email address can join, until staff set a work email domain. After that, other addresses need an invitation.
- An invitation belongs to whoever sent it last. Disabling or demoting them withdraws it for good, unless it's been accepted. One that has no saved sender is nobody's, and stays.
- Every colleague sees each container in the fridge, whose it is, any offer, and how its countdown stands. Any of them may flag food, report it or clean the fridge.
- Only its owner can list a container as theirs, edit it, renew it, offer it or take it out.
- Only its owner, or the cleaner who threw it out, can put a container back, as it was and on the day that it left.
- Nobody lists, claims or takes a container beyond their 500th, counting those in their history. Reports count toward nobody's 500, and the whole office has no limit.
- Only you can mark your days away or open your calendar, and marking or clearing days changes just those. Others see only what a countdown shows: the days that are left, whether its owner is away today, and the day that it ends. To them, a paused day is a day away.
- Nobody is shown who flagged or reported a container, not even an admin. You're only shown which flags you can take back, and which reports you can withdraw.
- Only staff and admins can change the office's settings and closed days. Apart from disabling its owner, they have no more power over food than anyone else.

Countdowns:

- Listed food is thrown out only after it was flagged, and its owner has since had all of the countdown's working days. Nobody can overrule that.
- A **working day** is a weekday after the day of the flag, on which the office isn't closed, and the owner is neither away nor paused. It counts once it's over, and no other day counts, however the food became theirs.
- A countdown is three working days, unless staff have chosen another length from 1 to 10. It keeps the day and the length that it began with, apart from a taker's extra days, and no change of settings makes it end sooner.
- Food is never due on or before its "safe through" date. That date comes forward only if its owner or a possible owner clears a day away, a possible owner answers "Not mine", or staff reopen a closed day.
- A closed day can be reopened only until it begins, even if a change of time zone then puts the date back.
- A flag shows at once. It's cleared only by a renewal, or by the colleague who raised it.
- A container is renewed at most once, however often it changes hands, and only while it's flagged. A renewal is dated today, and the container can't be flagged in the seven days after that.

Disabled accounts:

- Disabling an account starts a **pause** of 14 days, from the office's date at that moment. Its days are paused for all of that person's countdowns, whether the flag or the report came before or after. Days before it and after it count as usual, even if the account is still disabled.
- A pause always runs its full length. Enabling the account, clearing days away, changing the settings and restarting don't move or shorten it.
- Only disabling an account that was enabled starts a pause, and an attempt that's refused doesn't. A second pause adds to the first.
- Disabling or enabling someone brings no "safe through" date forward, and changes no countdown but their own.

Unlisted food:

- A **report** is a container that's flagged at once and has no owner. It's refused while 100 unclaimed containers are in the fridge, though Undo may bring back a 101st.
- Its **possible owners** are fixed when it's made: everyone who can sign in then, and anyone whose pause isn't over, even if it's still to begin. Someone who is only invited can't sign in.
- It's thrown out only after each possible owner has had all of their working days, or has answered "Not mine". However many answer, it waits as long as it would for someone who is never away.
- Only you can answer for yourself, and an answer is never taken back. Your switch "No unlisted food is mine" starts off. It answers every report when you turn it on, and each new one while it's on.
- Its card shows the latest "safe through" and the most days left among the countdowns that remain. Nobody is shown who else has answered, who is being waited for, or that a possible owner is away today.
- While it's in the fridge, any colleague can **claim** it, and the first claim wins. It's then their ordinary container, and the claim was its one renewal.
- Until it's claimed, nobody can edit it, renew it, offer it, take it out or clear its flag. Only its reporter can withdraw it, while it's in the fridge, and it then vanishes.

Giving food away:

- Listed food changes hands only while it's in the fridge and its owner has **offered** it, and only to another colleague who asks to **take** it. The first to ask wins.
- A container starts as not offered. An offer ends only when the food is taken, or when its owner takes the offer back while it's in the fridge.
- The taker gets the food as it stands, with its label, its days in the fridge, any flag, and its renewal, used or unused. From then on it's theirs alone, and its countdown runs on their working days since the flag.
- Taking food never brings its "safe through" date forward. If the taker's countdown would end sooner, it gets **extra days**: just enough of the taker's working days to end on or after that date. They're worked out afresh at each taking, count like any others, and end with the flag.
- Food that was taken before there were extra days kept a date, and is safe through at least that date. It has the extra days that would reach it with no days off, so its taker's days off since the flag move it later.

Cleaning:

- Every container in the fridge is on exactly one of the cleaner's two lists, and a new list has all that's due.
- A container is marked as thrown out only from the list that its cleaner has open, and only if it was there to throw out when she opened it. If it has been renewed or claimed since, it can't be, even once a second countdown has run out.

## Other rules that a user would notice
Days and time zones:

- If the office's time zone changes during a countdown, a day counts once it's over in both the old zone and the new one. Undo lasts until midnight in the zone that the office had when the container left. A renewal's week ends by the current zone.
- Days away can be marked up to a year ahead, and a closed day can be marked as away too.
- On every day of a pause, even a weekend or a day away, an owner who is back is told that it's because their account was disabled. Their calendar marks only their own days away.

Food:

- An owner can still renew a container or take it out after its countdown has ended, until it's thrown out.
- A container has one flag at a time, which lasts through any edit of its label.
- You may flag your own food, but can't take that flag back, since that would be a second way to renew. That goes by who owns it now, so a flagger who takes the food can't either.
- A container that has left the fridge stays in its last owner's history for 30 days. Once it's too late for Undo, "Add again" lists it as a new container, with no flag and a renewal of its own.
- A cleaner has one list open at a time, on all her devices. Several people can clean at once.
- A possible owner who hasn't answered is asked on My food, with their own last day, even once that has passed.
- Repeating an offer, taking it back again, or answering "Not mine" when you've answered or were never asked, does nothing and isn't refused.
- A report that's thrown out keeps its answers in case that's undone, and the switch answers for it too.
- A claimed container's days in the fridge count from its report.
- "I'll have it" is refused if the label has changed since it was shown.
- Due food that's taken stays due if the taker has had the countdown's days too, with any extra ones. It can then still be thrown out from a list that's open.
- A taker sees their extra days as "Extra time" on My food, broken by any days that are away, closed or paused. Colleagues aren't told how many there are, which would give away past days off.

Reminders:

- An owner is mailed at 8 a.m. on each day that counts toward one of their countdowns, with the dates as they stand that morning. Nobody is mailed while their account is disabled. A mail that's held up goes later that day, or is dropped, and the countdown runs either way.
- Flagged and reported food share one mail, which leaves out a report's note. The first day that counts for a possible owner goes by their calendar that morning.
- Each container takes one line. Each run of line breaks or other control characters in its name is shown there as one space.
- When a change of time zone brings a date round again, its reminders go again at 8 a.m., or within 15 minutes if that has passed. Someone who was already mailed for that date is mailed again only if there's food that no earlier mail of that date named. That mail lists all of the day's food.

Staff:

- Going from admin to staff is a demotion too. A withdrawn invitation leaves the People screen, and its address can be invited anew. Asking for a lost link again doesn't change an invitation's sender.
- The People screen tells staff that disabling someone starts a pause.
- Staff are warned that anyone can join only until they change any setting.
