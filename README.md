# Fair Fridge

An office fridge list, where food can be thrown out only after its owner has had enough days at work to rescue it.

Colleagues list their containers and mark their days away. Anyone can flag a container as old, which starts a countdown in its owner's working days. The owner is mailed on each of those mornings, and can take the food out or renew it once. Whoever cleans gets two lists, one to throw out and one to leave alone. NOTES.md has the rules and the open questions.

## Limits that an office should know of
- **Disabling an account pauses its owner's countdowns for 14 days, and no longer.** Those are the office's date at that moment and the 13 calendar days after it. The app can't know who has left, so later days count even if they're still locked out, and their food can then be flagged and thrown out with no warning. Food that was already due stays due. An account that was disabled before the app had pauses gets none.
- Colleagues see a pause as days away, though they may guess from its length.
- Whoever can read the server's data or its log can see who flagged what, so it's best run by someone with no food in this fridge. A flag shows at once, so an owner may guess from who is at the fridge, or in a very small office.
- Owners are trusted. They can stall a countdown by marking days away, up to 60 days back. "Renewed at most once" is about an entry on the list, and doesn't stop them from listing the same food again. With two accounts, they can flag their own food and take the flag back.
- If the time zone moves east, a flag keeps its date. A day can then count though part of it had gone, so a one-day countdown may give just an afternoon.
- If staff reopen a closed day that hasn't begun, "safe through" dates come forward.
- Each person can list 500 containers, counting their 30 days of history. The whole office has no limit, so set the work email domain.

## Starting it
It's written in Stet, and its tests and `stet run --watch` need Node 22.15 or later.

    ADMIN_EMAIL=you@example.com ADMIN_PASSWORD=… stet run --watch    # then open http://127.0.0.1:8081
    stet test
    stet prove

With no mail settings, it prints each mail, including the codes to join. It also starts with no admin, but only an admin or staff can open Office settings. **Set the time zone and your work email domain there first.** Until then, days end at midnight UTC, and anyone who finds the site can join. Admins give roles, and can demote or disable each other.

Start reading at src/state.stet, src/rules.stet and src/countdown.stet. src/access.stet says who may do what, and the screens are in site/src.

## What's proved
These hold for every mutation and job, and are checked again as each change is saved (src/rules.stet):

- Food is marked as thrown out only if it's flagged, and its owner has since had all of the countdown's days. Weekends, their days away, their paused days, closed days, the day of the flag and today are never counted.
- A countdown starts on the day that the flag is raised, at the office's full length. It keeps that day and length, even if the time zone changes.
- A cleaner's new list has all that's due, and nothing else. She can throw out only what's on it, and nothing that has been renewed since.
- A container is renewed at most once. A renewal is dated today and clears a flag, and the container can't be flagged in the next seven days. Otherwise, only its flagger clears a flag, and never from their own food.
- Only its owner can list, edit, renew or take out a container. Only its owner, or the cleaner who threw it out, can put it back, just as it was and on the day that it left.
- Nobody can add a container beyond their 500th, counting those in their history.
- Only you can change your days away, and only staff can change the office's settings and closed days. A closed day can't be reopened once it has begun, even if the time zone changes.
- A day that's paused stays paused. Only staff can pause days, and only today and the 13 after it.

These are proved of the queries and mutations that there are now, so a new one needs claims of its own:

- **Days.** Marking or clearing a day or a stretch changes just those days, and keeps the rest. So does closing or reopening a day. The calendar that you're sent is your own, as it's saved.
- **Countdowns.** One doesn't run out while its owner hasn't been back to work, and more days away never shorten it. The fridge shows every container that's in it, with no days left for just those that are due. It says which are yours, and which have been renewed.
- **"Safe through".** Food is never due on or before the date that was sent with it, whatever then happens to the settings. That lasts for as long as it has the same flag, its owner clears no day away, and staff reopen no closed day.
- **Pauses.** The day on which your account is disabled, and the 13 after it, never count against your food. Nothing else pauses a day, not even a repeat or a refused attempt. Disabling or enabling an account brings no "safe through" date forward, and changes nobody else's countdown. A card's countdown is the same whether a day is paused or away, and only its owner's card says that it's a pause.
- **The two lists.** Every container in the fridge is on exactly one of them, once. It's to throw out just if it's on the saved list, is still due and hasn't been renewed since.
- **What's allowed succeeds.** That covers adding, taking out, putting back, flagging, taking a flag back, renewing, marking days, opening a list and throwing out.
- **Who flagged.** Whichever of two other people flagged a container, each query and mutation about containers, flags or lists gives you the same reply or refusal, and saves the same things. Raising a flag or taking it back leaves no trace of who did it in the app's other rows. The other exports and the mail never call `is_flagger`, which is the only way that src/secrets.stet has of asking. Nothing is proved about how long a reply takes.

All of these trust Stet's calendar, time zones, store and sign-in, and say nothing of a call that panics. They stop at what the server sends. The stored rules are about changes, so they don't vouch for rows that an earlier release saved.

## What's only checked or tested
That only staff can set someone else's name is checked as each change is saved. These are only tested:

- Turning a moment into a zone's date, including when the clocks change, and choosing the zone for Undo.
- That food which was due stays due when its owner is disabled.
- That editing a label, saving the settings, disabling or enabling an account and finishing a list succeed, the order of the lists, and an owner's 30 days of history.
- The reminder mail, with the date in it, and the limit on who may join.
- That visitors see nothing, and that no other reply shows a day away which no countdown reaches, or tells a member who is disabled.
- Everything that the page shows. Its tests include screens that are out of date and replies that are lost, and the server's include people acting at once and restarts.

## Stet's parts
The page uses the starter's look, icons, avatars, dialogs, toasts, a menu and a combobox. It leaves out extra/data_table, since its lists have pictures and a fixed order, with no columns to sort or filter.

## Putting it online
Stet's pages are experimental, and `stet doc KNOWN.pages` lists their known bugs.

For a hosting service, run `stet release --verify --target x86_64-linux-gnu` and then `stet deploy docker`, which adds a Dockerfile and out/backup. Ship everything in out/, and give it these settings. `stet doc DEPLOY BACKUPS` has the rest.
- HOST=0.0.0.0 serves other machines, and PORT is 8080 by default. HOSTS lists the names that people call it by, separated by commas, such as notes.example.com or a router's nas.lan or nas.fritz.box. The server refuses any other, apart from an address or a local name such as localhost.
- STET_BEHIND_PROXY=https says that a proxy in front of it handles TLS. With no proxy, as on a local network, set it to `none`. Passwords and cookies then travel unencrypted.
- DATA is the folder that it saves in, which has to be on a disk that lasts. After the first start, set DATA_THERE=1, so that it won't start empty if that disk is missing. Back it up with `out/backup --from FOLDER --to NEW_FOLDER`, and never with cp.
- Back up before each deploy, since an earlier release refuses data that has fields which it doesn't know.
- ADMIN_EMAIL and ADMIN_PASSWORD add an admin. Use an address that's yours, since its mail can reset the password. If no admin can sign in, a new address adds another.
- SMTP is the mail relay's HOST:PORT, and SMTP_LOGIN is user:password@HOST if it needs a login. MAIL_FROM is the sender's address, and SITE_URL is where a mail's links lead.
