# Fair Fridge

An office fridge list, where food can be thrown out only after its owner has had enough days at work to rescue it.

Colleagues list their containers and mark their days away. Anyone can flag a container as old, which starts a countdown in its owner's working days. The owner is mailed on each of those mornings, and can take the food out or renew it once. Whoever cleans gets two lists, one to throw out and one to leave alone.

Anyone can also report food that nobody listed. It then waits for everyone who may own it, until each has had their working days or has answered "Not mine". Whoever claims it first gets it, and that uses its renewal.

An owner can give food away by marking it as up for grabs. The first colleague to press "I'll have it" gets it as it stands, with any flag. If their own countdown would end sooner, it gets extra days. NOTES.md has the rules.

## Limits that an office should know of
- **Disabling an account pauses its owner's countdowns for 14 days, and no longer.** Those are the office's date at that moment and the 13 calendar days after it. The app can't know who has left, so later days count even if they're still locked out, and their food can then be flagged and thrown out with no warning. Food that was already due stays due. An account that was disabled before the app had pauses gets none.
- **Flagged food that's taken from someone on leave gets enough extra days to reach its "safe through" date,** however far off that is, and keeps them even if the giver comes back early. The taker is mailed on each of their working days until then, unless they take it out or renew it. Food that's already due can be taken, and may be thrown out straight afterward.
- Colleagues see a pause as days away, though they may guess from its length.
- **One absent person who doesn't answer holds up every report.** Before long leave, turn on "No unlisted food is mine" on the Days away screen, since nobody can do it for you.
- **A leaver's days away still hold up reports.** A report that's waiting for someone goes on waiting through their days away after they're disabled, though they can no longer sign in to answer.
- **A mistaken claim can't be undone.** The food then runs on the claimer's days, and can go while its real owner is still away.
- **A report's one mail can be missed.** It goes only on the first day that counts for each possible owner, so it's lost if the server or the mail relay is down for the rest of that day, or if they clear that day away after 8 a.m. The question stays on My food.
- **A flag can reveal coming leave.** Its "safe through" date skips the owner's days away, so a colleague can flag their food, read the date and take the flag back, and leave no trace on its card.
- **A disabled colleague can join under another address,** such as ann+2@example.com, for as long as they get its mail. Setting the work email domain doesn't stop an address that's in it.
- Colleagues aren't shown who a report is waiting for, but may guess who from its date.
- The app can't tell whether a reported container is already listed. If it is, it has two entries, and the report can fall due while the owner's entry is still safe.
- Whoever can read the server's data or its log can see who flagged or reported what, so it's best run by someone with no food in this fridge. A flag shows at once, so an owner may guess from who is at the fridge, or in a very small office.
- Owners are trusted. They can stall a countdown by marking days away, up to 60 days back. "Renewed at most once" is about an entry on the list, and doesn't stop them from listing the same food again. With two accounts, they can flag their own food and take the flag back. They can also take back their own flag once they've given the food away.
- If the time zone moves east, a flag keeps its date. A day can then count though part of it had gone, so a one-day countdown may give just an afternoon.
- If staff reopen a closed day that hasn't begun, "safe through" dates come forward.
- Each person can list 500 containers, counting their 30 days of history. The whole office has no limit, so set the work email domain. A report is refused while 100 unclaimed containers are in the fridge.

## Starting it
It's written in Stet, and its tests and `stet run --watch` need Node 22.15 or later.

    ADMIN_EMAIL=you@example.com ADMIN_PASSWORD=… stet run --watch    # then open http://127.0.0.1:8081
    stet test
    stet prove

With no mail settings, it prints each mail, including the codes to join. It also starts with no admin, but only an admin or staff can open Office settings. **Set the time zone and your work email domain there first.** Until then, days end at midnight UTC, and anyone who finds the site can join. Admins give roles, and can demote or disable each other. Disabling or demoting someone withdraws their invitations that nobody has accepted, apart from any that were sent before the app saved senders.

Start reading at src/state.stet, src/due.stet, src/countdown.stet and src/rules.stet. src/access.stet says who may do what, and the screens are in site/src.

## What's proved
Food is *due* once it may be thrown out. A report's *possible owners* are the people that it waits for, and the *switch* is "No unlisted food is mine". A *pause* is the 14 days that start when an account is disabled. A countdown's working days include any *extra days* that it got when the food was taken.

These hold for every change that the server can make, and are checked again as each is saved (src/rules.stet):

- Food that has an owner is marked as thrown out only if it's flagged, and its owner has had all of the countdown's working days since the flag. Weekends, their days away, their paused days, closed days, the day of the flag and today are never among those.
- Unclaimed food is marked as thrown out only once every possible owner who hasn't answered has had all of those days. Even if they all answer, it waits as long as it would for someone who is never away.
- A report's possible owners are just those who can sign in then or whose pause isn't over yet, less anyone whose switch is on. Nobody is added later, only you can answer for yourself, and only you can set your switch.
- A countdown starts on the day that the flag is raised or the report is made, at the office's full length. It keeps that day and length, even if the time zone changes. Only taking the food changes its extra days.
- A cleaner's new list has all that's due, and nothing else. She can throw out only what's on it, and nothing that has been renewed or claimed since.
- A container is renewed at most once, however often it changes hands. A renewal is dated today and clears a flag, and the container can't be flagged in the next seven days. Otherwise, only its flagger clears a flag, and never from their own food.
- You can claim a container only for yourself, and only if it has no owner. That's its one renewal. Until then nobody can edit it, clear its flag or take it out, and only its reporter can withdraw it.
- Only its owner can list a container as theirs, or edit, renew or take it out. Only its owner, or the cleaner who threw it out, can put it back, just as it was and on the day that it left.
- Only its owner can offer a container or take that back, and no edit, flag, renewal, exit or Undo ends an offer. Unclaimed food can't be offered.
- Listed food changes hands only while it's offered and in the fridge, and only to whoever is asking. That ends the offer, and keeps its label, its age, its flag and its renewal. Its "safe through" date doesn't come forward, and it gets no more extra days than that takes.
- Nobody can add, claim or take a container beyond their 500th, counting those in their history. Nothing is reported while 100 unclaimed ones are in the fridge.
- Only you can change your days away, and only staff can change the office's settings and closed days. A closed day can't be reopened once it has begun, even if the time zone changes.
- An invitation is only ever saved in the name of whoever is sending it.
- A day that's paused stays paused. Only staff can pause days, and only today and the 13 after it.

These are proved of the requests that the server answers today, so a new kind of request needs claims of its own:

- **Days.** Marking or clearing a day or a stretch changes just those days, and keeps the rest. So does closing or reopening a day. The calendar that you're sent is your own, as it's saved.
- **Countdowns.** One doesn't run out if its owner has had no working day since the flag, and more days away never bring its end forward. The fridge shows every container that's in it. Those that are due have no days left, and other flagged ones have at least one. It says which are yours, which are unclaimed, which are up for grabs, and which have been renewed.
- **Days off.** However food became yours, the days left on its card don't go down when more days are away, paused or closed, or while such days go by. Food that was taken before there were extra days is safe through the date that it kept.
- **Reports.** A report's card has the latest date and the most days left among the countdowns that remain, and never says that someone is away today. You're asked about each report in the fridge that you may own and haven't answered, and no others, and told your own last day. "Not mine" answers just that report, turning the switch on answers them all, and turning it off takes nothing back.
- **"Safe through".** Food is never due on or before the date that was sent with it, whatever then happens to the settings. That promise ends if its flag is cleared, if staff reopen a closed day, or if someone that it waits for clears a day away or answers "Not mine". Taking food never makes it due, and the taker is given a date with the same promise. A possible owner's own last day is safe too, whatever the other possible owners answer or clear.
- **Pauses.** The day on which your account is disabled, and the 13 after it, are never counted as your working days. Nothing else pauses a day, not even disabling you again while you're disabled, or an attempt that's refused. Disabling or enabling an account brings no "safe through" date forward, and changes the countdown of no food that isn't waiting for that person. Each person's countdown is the same whether a day is paused or away, and only its owner's card says that it's a pause.
- **The two lists.** Every container in the fridge is on exactly one of them, once. It's on "Throw out" if it was due when the list was opened, is due now, and hasn't been renewed or claimed since. Otherwise it's on "Leave alone".
- **What's allowed succeeds.** That covers adding, taking out, putting back, flagging, taking a flag back, renewing, reporting, withdrawing, claiming, offering, taking an offer back, taking food, answering, setting the switch, marking days, opening a list and throwing out.
- **Who flagged or reported.** No reply tells you which colleague flagged or reported a container. Whoever it was, each of your requests about containers, flags, reports or lists gets the same reply or refusal, and saves the same things. Raising a flag, making a report or taking either back leaves no trace of who did it in the app's other rows. Other requests and the mail never call `is_flagger`, the one function that can ask. Nothing is proved about how long a reply takes.

All of these trust Stet's calendar, time zones, store and sign-in, and say nothing of a call that panics. They stop at what the server sends. The stored rules are about changes, so they don't vouch for rows that an earlier release saved.

## What's only checked or tested
Two rules are checked as each change is saved: only staff can set someone else's name, and an invitation keeps its sender until it's accepted or withdrawn. It's proved that disabling or demoting someone leaves none in their name. These are only tested:

- That inviting someone saves the sender, and that a withdrawn invitation's link is dead.
- Turning a moment into a zone's date, including when the clocks change, and choosing the zone for Undo.
- That food which was due stays due when its owner is disabled.
- That editing a label, saving the settings, disabling or enabling an account and finishing a list succeed, the order of the lists, and an owner's 30 days of history.
- The owner's name and the days in the fridge that are sent with each container.
- That a report which was thrown out is in nobody's history, and is forgotten after 30 days.
- The reminder mail, with whom it goes to, the date in it, that each container takes one line, the day on which it describes a report and what's sent when a date comes round again, and the limit on who may join.
- That visitors see nothing, and that no other reply shows a day away which no countdown reaches or which extra days make up for, tells a member who is disabled, or tells anyone who else has answered a report or is being waited for.
- Everything that the page shows. Its tests include screens that are out of date and replies that are lost, and the server's include people acting at once and restarts.

## Stet's parts
The page uses the starter's look, icons, avatars, dialogs, toasts, a menu and a combobox. It leaves out extra/data_table, since its lists have pictures and a fixed order, with no columns to sort or filter.

## Putting it online
Stet's pages are experimental, and `stet doc KNOWN.pages` lists their known bugs.

For a hosting service, run `stet release --verify --target x86_64-linux-gnu` and then `stet deploy docker`, which adds a Dockerfile and out/backup. Ship everything in out/, and give it these settings. `stet doc DEPLOY BACKUPS` has the rest.
- HOST=0.0.0.0 serves other machines, and PORT is 8080 by default. HOSTS lists the names that people call it by, separated by commas, such as notes.example.com or a router's nas.lan or nas.fritz.box. The server refuses any other, apart from an address or a local name such as localhost.
- STET_BEHIND_PROXY=https says that a proxy in front of it handles TLS. With no proxy, as on a local network, set it to `none`. Passwords and cookies then travel unencrypted.
- DATA is the folder that it saves in, which has to be on a disk that lasts. After the first start, set DATA_THERE=1, so that it won't start empty if that disk is missing. Back it up with `out/backup --from FOLDER --to NEW_FOLDER`, and never with cp.
- Back up before each deploy, since an earlier release refuses data that has fields which it doesn't know.
- ADMIN_EMAIL and ADMIN_PASSWORD add an admin. Use an address that's yours, since its mail can reset the password. If no admin can sign in, a new address adds another.
- SMTP is the mail relay's HOST:PORT, and SMTP_LOGIN is user:password@HOST if it needs a login. MAIL_FROM is the sender's address, and SITE_URL is where a mail's links lead.
