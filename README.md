# Fair Fridge

An office fridge list, where food can be thrown out only after its owner has had enough days at work to rescue it.

Colleagues list their containers and mark their days away. Anyone can flag a container as old, which starts a countdown in its owner's working days. The owner is mailed on each of those mornings, and can take the food out or renew it once. Whoever cleans gets two lists, one to throw out and one to leave alone. NOTES.md has the rules and the open questions.

## Starting it
It's written in Stet, and its tests and `stet run --watch` need Node 22.15 or later.

    ADMIN_EMAIL=you@example.com ADMIN_PASSWORD=… stet run --watch    # then open http://127.0.0.1:8081
    stet test
    stet prove

With no mail settings, it prints each mail, including the codes to join. It also starts with no admin, but only an admin or staff can open Office settings. **Set the time zone and your work email domain there first.** Until then, days end at midnight UTC, and anyone who finds the site can join. Admins give roles, and can demote or disable each other.

Start reading at src/state.stet, src/rules.stet and src/countdown.stet. src/access.stet says who may do what, and the screens are in site/src.

## What's proved
These hold for every mutation and job, and are checked again as each change is saved:

- Food is marked as thrown out only if it's flagged, and its owner has since had all of the countdown's days. Weekends, their days away, closed days, the day of the flag and today are never counted. Turning a moment into the office's date is only tested, and so is saving the days that someone marks. The proof trusts Stet's calendar and store.
- A countdown starts when the flag is raised, at the office's full length, and keeps that day and length, even if the time zone changes.
- A cleaner can throw out only what was due when she opened her list, and nothing that has been renewed since.
- A container is renewed at most once. Only a renewal or its flagger clears a flag.
- Only its owner can list, edit, renew or take out a container. Only you can change your days away, and only staff can change the office's settings and closed days.

So are these:

- A countdown doesn't run out while its owner hasn't been back to work, and more days away never shorten it.
- Only one query, `flags.mine`, asks who raised a flag, and its answer is the same whichever of two other people did. That no mutation's reply or refusal tells is only tested.

## What's only tested
- That what's allowed succeeds, and that the cleaner's two lists have everything in the fridge between them.
- The "safe through" date, the length of a renewal's week, Undo, the reminder mail and the limit on who may join.
- That visitors see nothing, and that nobody can open someone else's calendar.
- Everything that the page shows. Its tests include screens that are out of date and replies that are lost, and the server's include people acting at once and restarts.

Whoever can read the server's data or its log can see who flagged what. In a very small office, an owner may also guess.

## Stet's parts
The page uses the starter's look, icons, avatars, dialogs, toasts, a menu and a combobox. It leaves out extra/data_table, since its lists have pictures and a fixed order, with no columns to sort or filter.

## Putting it online
Stet's pages are experimental, and `stet doc KNOWN.pages` lists their known bugs.

For a hosting service, run `stet release --verify --target x86_64-linux-gnu` and then `stet deploy docker`, which adds a Dockerfile and out/backup. Ship everything in out/, and give it these settings. `stet doc DEPLOY BACKUPS` has the rest.
- HOST=0.0.0.0 serves other machines, and PORT is 8080 by default. HOSTS lists the names that people call it by, separated by commas, such as notes.example.com or a router's nas.lan or nas.fritz.box. The server refuses any other, apart from an address or a local name such as localhost.
- STET_BEHIND_PROXY=https says that a proxy in front of it handles TLS. With no proxy, as on a local network, set it to `none`. Passwords and cookies then travel unencrypted.
- DATA is the folder that it saves in, which has to be on a disk that lasts. After the first start, set DATA_THERE=1, so that it won't start empty if that disk is missing. Back it up with `out/backup --from FOLDER --to NEW_FOLDER`, and never with cp.
- ADMIN_EMAIL and ADMIN_PASSWORD add an admin. Use an address that's yours, since its mail can reset the password. If no admin can sign in, a new address adds another.
- SMTP is the mail relay's HOST:PORT, and SMTP_LOGIN is user:password@HOST if it needs a login. MAIL_FROM is the sender's address, and SITE_URL is where a mail's links lead.
