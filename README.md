# Fair Fridge

Fair Fridge is a list of what's in an office fridge, where food can be thrown out only after its owner has had enough days at work to rescue it.

Colleagues list their containers and mark their days away. Anyone can flag a container as old, which starts a countdown in its owner's working days. The owner is mailed on each of those mornings, and can take the food out or renew it once. When the countdown has run out, the food is *due*. Whoever cleans gets two lists, one to throw out and one to leave alone.

Anyone can also report food that nobody listed, which then waits for everyone who may own it. An owner can offer food as up for grabs, and the first colleague to ask takes it on, with *extra days* if their own countdown would end sooner. NOTES.md has all the rules.

## Try a cleanout
You need Stet, and Node 22.15 or later. Start the server from this folder, and wait for it to print "Open http://127.0.0.1:8081". It saves in the folder data/, and prints each mail instead of sending it.

    ADMIN_EMAIL=admin@example.com ADMIN_PASSWORD=change-this-password stet run --watch

1. **Join.** Open http://127.0.0.1:8081 and press "Create an account". Enter ann@example.com, the name Ann and the password lunch-is-at-noon, and press "Join". Copy the code that the server prints under "Your code to join", and press "Join" again.
2. **List some food.** Press "Add a container", type Curry, and press "Put it in". Add Milk in the same way.
3. **Flag it.** In a private window, join as Bo, with bo@example.com. Press the curry and then "Flag as old". It shows "3 days left", and the date that it's safe through. Ann sees those days on "My food", but not who flagged it.
4. **Clean the fridge.** As Bo, close the curry, go to "Cleanout" and press "Open my list". "Throw out" is empty, and "Leave alone" has both containers, since Ann still has her three days.

Once that date has passed, press "Open a new list", and the curry moves to "Throw out". To see that without waiting, run the same story on a simulated clock, from a Monday to the Friday:

```sh
stet eval src/main.stet <<'END'
import ./helpers { flag_as_old, joined, put_in, skip_days }
ann = joined("Ann"); bo = joined("Bo")
  curry = put_in(ann, "Curry"); put_in(ann, "Milk"); flag_as_old(bo, curry)
    skip_days(4); tab = bo.open_tab("/clean"); tab.click("Open my list"); tab.screen()
END
```

It prints what each line saved, and then Bo's screen, which has these lines:

    Throw out
    (Blue tub) Curry Blue tub · Middle shelf Ann had until Thu, Mar 4 [Throw out Curry]
    Leave alone
    (Blue tub) Milk Blue tub · Middle shelf Belongs to Ann

**In a real office, first sign in as the admin, and set the time zone and your work email domain** in "Office settings", under the account menu. Until then, days end at midnight UTC, and anyone who finds the site can join. Only an admin or staff can open that screen, or "People", where they invite and disable colleagues. Admins also give roles there, and can demote or disable each other.

## What's proved
`stet prove` proves the following for every input. A *pause* is the 14 days that start when an account is disabled. A report's *possible owners* are those who can sign in when it's made or still have a pause, unless they've said that no unlisted food is theirs.

These hold for every change that the server can make, and are checked again as each is saved:

- **Listed food is thrown out only after it's flagged, and its owner has had all of the countdown's working days.** Weekends, days away, paused days, closed days, the day of the flag and today never count.
- Unclaimed food is thrown out only after each possible owner has had those days or answered "Not mine" for themselves, and never sooner than for someone who is never away.
- A countdown keeps the day and the length that it began with. Taking the food adds just enough extra days that its "safe through" date doesn't come forward.
- A cleaner's new list has just what's due. She can throw out only what's on it, and nothing that has been renewed or claimed since.
- A container is renewed or claimed at most once, and then can't be flagged for seven days. Otherwise only its flagger clears a flag, and never from their own food.
- Only its owner can list, edit, renew, offer or take out a container. Listed food changes hands only while it's offered, and can be put back only on the day that it left.
- Only you can change your days away, and only staff can change the settings or pause days. A paused day stays paused, and a closed day that has begun stays closed.
- Nobody adds, claims or takes a container beyond their 500th, and nothing is reported while 100 unclaimed ones are in the fridge.

These are proved of the requests that the server answers today, so a new kind of request needs claims of its own:

- **Food is never due on or before the "safe through" date that was sent with it,** whatever happens to the settings. That promise ends if its flag is cleared, if staff reopen a closed day, or if someone that it waits for clears a day away or answers "Not mine".
- Days that are away, paused or closed never lower the days left on a card, however the food became its owner's.
- The fridge shows every container that's in it. Each is on exactly one of the cleaner's two lists, and is on "Throw out" just if she may throw it out.
- You're asked about just the reports that you may own and haven't answered. Marking or clearing days changes just those days.
- Locking someone out by disabling their account pauses that day and the 13 after it, and brings no date forward. Disabling or demoting someone leaves no invitation in their name.
- Each change to food, days away or a cleaner's list succeeds whenever it's allowed. For editing a label and finishing a list, that's only tested.
- **No reply tells you which colleague flagged or reported a container.** Nothing is proved about how long a reply takes.

The proofs trust Stet's calendar, time zones, store and sign-in. They stop at what the server sends, and say nothing of a call that panics. The first list is about changes, so it doesn't vouch for old data.

## What's only tested
Two rules are checked as each change is saved, but aren't proved: only staff can set someone else's name, and an invitation keeps its sender until it's accepted or withdrawn. `stet test` tests these, and nothing proves them:

- The page shows the right things, even when a screen is out of date or a reply is lost. The server copes with restarts, and with people who act at once.
- Each reminder goes to the right people on the right day, with the right dates and one line for each container.
- The work email domain limits who can join, inviting someone saves the sender, and a withdrawn invitation's link is dead.
- A moment becomes the right date in the office's time zone, even when the clocks change, and Undo goes by the right zone.
- Food that was due stays due when its owner is disabled.
- Staff can save the settings, and disable or enable an account.
- The lists are in order, and each container has its owner's name and its days in the fridge.
- An owner's history lasts 30 days. A report that's thrown out is in nobody's history, and is forgotten after 30 days too.
- Visitors see nothing. No reply tells a member who is disabled, or tells anyone who else has answered a report or is being waited for. None shows colleagues a day away that no countdown reaches, or that extra days make up for.

## Limits that an office should know of

### Disabled accounts
- **Disabling an account pauses its owner's countdowns for 14 days, and no longer.** Those are the office's date at that moment and the 13 calendar days after it. The app can't know who has left, so later days count even if they're still locked out, and their food can then be flagged and thrown out with no warning. Food that was already due stays due. An account that was disabled before the app had pauses gets none.
- Colleagues see a pause as days away, though they may guess from its length.
- **A disabled colleague can join under another address,** such as ann+2@example.com, for as long as they get its mail. Setting the work email domain doesn't stop an address that's in it.

### Reports
- **One absent person who doesn't answer holds up every report.** Before long leave, turn on "No unlisted food is mine" on the Days away screen, since nobody can do it for you.
- **A leaver's days away still hold up reports.** A report that's waiting for someone goes on waiting through their days away after they're disabled, though they can no longer sign in to answer.
- **A mistaken claim can't be undone.** The food then runs on the claimer's days, and can go while its real owner is still away.
- **A report's one mail can be missed.** It goes only on the first day that counts for each possible owner, so it's lost if the server or the mail relay is down for the rest of that day, or if they clear that day away after 8 a.m. The question stays on My food.
- Colleagues aren't shown who a report is waiting for, but may guess who from its date.
- The app can't tell whether a reported container is already listed. If it is, it has two entries, and the report can fall due while the owner's entry is still safe.

### Countdowns
- **Flagged food that's taken from someone on leave gets enough extra days to reach its "safe through" date,** however far off that is, and keeps them even if the giver comes back early. The taker is mailed on each of their working days until then, unless they take it out or renew it. Food that's already due can be taken, and may be thrown out straight afterward.
- Owners are trusted. They can stall a countdown by marking days away, up to 60 days back. "Renewed at most once" is about an entry on the list, and doesn't stop them from listing the same food again. With two accounts, they can flag their own food and take the flag back. They can also take back their own flag once they've given the food away.
- If the time zone moves east, a flag keeps its date. A day can then count though part of it had gone, so a one-day countdown may give just an afternoon.
- If staff reopen a closed day that hasn't begun, "safe through" dates come forward.

### Privacy and size
- **A flag can reveal coming leave.** Its "safe through" date skips the owner's days away, so a colleague can flag their food, read the date and take the flag back, and leave no trace on its card.
- Whoever can read the server's data or its log can see who flagged or reported what, so it's best run by someone with no food in this fridge. A flag shows at once, so an owner may guess from who is at the fridge, or in a very small office.
- Each person can list 500 containers, counting their 30 days of history. The whole office has no limit, so set the work email domain. A report is refused while 100 unclaimed containers are in the fridge.

## Putting it online
Stet's pages are experimental, and `stet doc KNOWN.pages` lists their known bugs.

For a hosting service, run `stet release --verify --target x86_64-linux-gnu` and then `stet deploy docker`, which adds a Dockerfile and out/backup. Ship everything in out/, and give it these settings. `stet doc DEPLOY BACKUPS` has the rest.
- HOST=0.0.0.0 serves other machines, and PORT is 8080 by default. HOSTS lists the names that people call it by, separated by commas, such as notes.example.com or a router's nas.lan or nas.fritz.box. The server refuses any other, apart from an address or a local name such as localhost.
- STET_BEHIND_PROXY=https says that a proxy in front of it handles TLS. With no proxy, as on a local network, set it to `none`. Passwords and cookies then travel unencrypted.
- DATA is the folder that it saves in, which has to be on a disk that lasts. After the first start, set DATA_THERE=1, so that it won't start empty if that disk is missing. Back it up with `out/backup --from FOLDER --to NEW_FOLDER`, and never with cp.
- Back up before each deploy, since an earlier release refuses data that has fields which it doesn't know.
- ADMIN_EMAIL and ADMIN_PASSWORD add an admin, though the server also starts with none. Use an address that's yours, since its mail can reset the password. If no admin can sign in, a new address adds another.
- SMTP is the mail relay's HOST:PORT, and SMTP_LOGIN is user:password@HOST if it needs a login. MAIL_FROM is the sender's address, and SITE_URL is where a mail's links lead.

## Finding your way in the code
The server is in src/, and the page is in site/src/. Start with src/state.stet for what's saved, and src/due.stet and src/countdown.stet for when food may be thrown out. src/rules.stet leads to the rules that every change has to follow, and src/access.stet says who may do what. The tests share src/helpers.tests, and AGENTS.md says what to keep to as you work.

The page uses the starter's look, icons, avatars, dialogs, toasts, a menu and a combobox. It leaves out extra/data_table, since its lists have pictures and a fixed order, with no columns to sort or filter.
