# Shift Credit

A web app for an experiment whose member institutes owe control room shifts in proportion to their people. Researchers book coming shifts and hand in those that they served, and a run coordinator accepts or returns them, swaps two people's bookings and keeps the membership dates. Each month's points are divided into whole shares by days of membership, and the standings show who is ahead or behind over the year. The schedule shows who is booked, and where each institute would stand if every booking were accepted.

[NOTES.md](NOTES.md) has who may do what, and the rules.

## Starting it
It's written in Stet, and `stet run --watch` and the tests also need Node 22.15 or later.

    ADMIN_EMAIL=you@example.com ADMIN_PASSWORD=a-long-password stet run --watch

Open http://127.0.0.1:8081 and sign in with those. The first screen leads you through adding posts, institutes and people, or loads a made-up collaboration to look around in. That sample can't be removed, so keep it off a real server.

Anyone can join, with a code that's mailed to them, but sees nothing until a coordinator matches their account to someone on the roster. `stet run` prints the mail. Admins make coordinators on the Accounts screen, and can demote or disable each other.

## When two names are the same
What's invisible depends on the font. So only letters, accents, digits, punctuation, signs such as + and €, and plain spaces tell two posts, people or short names apart. Any other character is ignored, and if either name has one, so are their spaces.

The rule has limits both ways. Emoji and other pictures, such as ★ and °, are ignored even where they're drawn, so "Leader ★" is refused beside "Leader". And a coordinator has to judge names that look alike in any other way: by letters from another alphabet, by a letter or accent that their font leaves blank, or by being spelled backwards and shown from right to left.

## What's proved, and what's only tested
`stet prove --thorough` proves the rules below for every request that the server answers, including the one that loads the sample.

**The figures**
- **Days and credit.** An institute's days are the calendar days that its people were members, and no day of a person's counts twice. Each accepted shift counts once, in the month that it starts in, for the institute that its person belonged to on that date.
- **Shares.** A month's shares add up to its accepted points. Each is its exact part rounded down, and the points left over go to those who lost most by that. A tie goes to whoever was rounded up in fewer of that year's earlier months, and then to whoever was added first.
- **Fairness.** A share is less than a point from its exact part. No days means no share, and more days never mean a smaller one. In a year's standings, two institutes whose days match in every month owe within a point of each other.
- **Standings.** Each institute that had members has one row, with its own figures, and those furthest ahead are first. The balances add up to zero, and the counts of accepted and waiting shifts are right. So are each person's days, shifts, nights and points on an institute's page.
- **Outlook.** Each institute that has members in the year has one row: its points earned, its points booked at their dates' rates, and its share of both over twelve months. The balances add up to zero. A booking counts unless it's cancelled, or its post or its person is already credited on that shift.

**Shifts**
- **One credit, one claim.** Two people are never credited for one post on one shift, and nobody has two claims on one shift.
- **Handing in.** A shift can't be handed in until it has ended. A retired post takes no new shifts, and its old ones can't be given another date or period there.
- **Membership.** A shift is accepted only if its person was a member on that date, and their dates can't then be changed to leave it out.
- **Who changes what.** Only a coordinator accepts or returns a shift, or changes the institutes, posts or roster. A researcher can't change someone else's shift or write in its history. A shift never passes to another person.
- **Deciding.** A shift isn't accepted or returned if it has changed since the coordinator saw it. It's accepted only with the points, institute and rival claims that they saw.
- **Points.** A shift is accepted for its post's rate on its date, and after that it can only be returned. That rate can't change while it's accepted, so a night is worth more than that date's day or evening at that post. Shifts that were accepted before rates had first days keep their points, which may differ.
- **Rates.** A new rate holds from its first day on, and not before. Renaming or retiring a post leaves its rates alone.
- **History.** Each change to a shift is recorded with who did what, and when, and with the shift's date, period and post. Only a correction changes those three. Each change of membership dates is recorded too. No shift and no history is ever erased.

**Bookings**
- **No double booking.** Two people are never booked for one post on one shift, and nobody is booked twice on one shift or on two in a row.
- **Booking.** Whoever is booked is a member on that date, and their dates can't be changed to leave the booking out. Nobody books a retired post or a shift that has ended. A researcher can't book someone else, a shift that has started, or a date after next year.
- **What's due.** A booking that isn't cancelled is due once its shift has ended, unless someone is credited for that post, or its person has a waiting, returned or accepted claim on that shift. A post can't be retired while it has a booking that's due or hasn't ended.
- **Cancelling.** A researcher cancels only their own booking, and only with notice or when it's due. That the notice is 7 days is only tested. A booking is never erased or changed, except to cancel it once, and it records who made and cancelled it, and when.
- **Swaps.** Only a coordinator swaps, and only two different people's bookings that aren't cancelled and haven't ended. Both are cancelled, and each person is booked for the other's seat, under the rules above. No other booking changes.
- **A booking earns nothing.** Booking, cancelling and swapping change no shift, and no figure in the standings.

**The daily limit.** A researcher's account makes at most 500 changes to shifts and bookings in a day. Each counts once, and nothing that a coordinator does counts toward anyone's.

**Privacy is partly proved.** A shift's notes and reasons are looked up in one place, 50 at most at a time, and only for whoever served it or a coordinator. The lookup for an author's email address gives it only to a coordinator. It's only tested that those lookups are told truly who is asking, and that no reply gives a note or an address away by another path.

### Where the proofs stop
These are only tested:
- The page. That includes what it shows, the totals that it adds up, the spreadsheet, and that it sends the shift or booking that was on the screen.
- Signing in, giving out roles, and who may see what, such as whether a booking is due and who made or cancelled it.
- That a valid request succeeds, and the reason that a refusal gives.
- That handing in, correcting, booking, cancelling and editing save just what was asked for. What they save is proved to follow the rules above.
- The control room's clock, which says what today is, and when a shift starts and ends.
- The schedule, the rota, a person's page, the lists of shifts and bookings, how a history is shown, the outlook's order, and which institute is marked as yours.

These are checked on every save, and not proved: that the institutes, people and posts referred to exist, that a new name can be read and isn't like another, that a person has at most one account, that only a coordinator names someone else's account, and that an accepted shift's history ends with its acceptance. Membership dates that overlap are refused as the request is read.

The proofs take three things on trust:
- Stet's store saves each change, such as a swap, whole or not at all, with no other in between. It also keeps institutes in the order that they were added.
- No person or post was added twice under different spellings, even ones that look the same.
- Any data from another release follows the rules. The server won't start if shifts or bookings clash or lack an institute, a name is used twice, or a note is filed under the wrong person. It does start with two names that differ by a character such as U+FFFC, so that they can be renamed.

### The tests
`stet test --thorough --scripts` runs them.
- src/model.tests plays drawn histories of moves, gaps, leap days, disputes, returns, corrections, new rates and retired posts on the server and on a plain model. The two have to allow the same steps and give the same figures, rota and credited shifts. Other histories begin with bookings and swaps, and also compare the schedule, what's due and the outlook.
- src/allowance.tests checks the daily limit against a plain count, through drawn changes, refusals, promotions, restarts and midnights.
- src/naming.tests adds and renames drawn names, with characters that a font might leave blank at any place in them.
- src/shifts.tests fills in Correct in drawn ways, after returns and earlier corrections, and checks that nothing else changes, including the note.
- src/control_room.tests compares the start and end of each shift from 1996 to 2099 with the law on summer time.
- src/access.tests calls each route as a newcomer and as another researcher, and searches for a request that breaks a rule or panics. It also checks that another researcher's replies don't depend on a note, an email address, whether a shift was returned or withdrawn, whether a booking is due, or who made it.
- Other tests break each store rule on purpose, read each screen's figures and drawings back against answers worked out by hand, and try stale screens, lists that change under an open dialog, races, lost replies and crashes.
- src/seat_tables.tests measures Schedule and "Who served" in Chromium, from 390 pixels wide up, with names of every length. The gate leaves out one more test, that Schedule's link brings all of today clear of a phone's bars. Run `stet test --browser src/schedule.tests --only "on a phone"`.
- test/twins.py opens an older release's data that has names which are alike, checks its figures, and renames them.
- test/large.py runs the built server with 47 institutes, some 500 people and a year of bookings, and swaps two months of those. slow/flood.py, which you run by hand, checks that a researcher's flood stops at 500 changes, and that Review still works once a coordinator has saved 300 MB for them.

## Finding your way
| To see | Read |
|-|-|
| The saved data and its rules | src/state.stet, src/rules.stet, src/history_rules.stet and src/booking_rules.stet |
| Who may see what | src/access.stet |
| Which names are alike | src/naming.stet |
| How shares are worked out | src/shares.stet, src/ledger.stet and share/membership.stet |
| What each figure is proved to be | src/figures.stet, and the ends of src/standings.stet, src/institute_year.stet and src/outlook.stet. src/proofs/ has the working |
| Rates, and how they change | share/shift.stet and src/posts.stet |
| Bookings, swaps, the schedule and the outlook | src/bookings.stet, src/schedule.stet and src/outlook.stet |
| The daily limit | src/allowance.stet |
| The time zone and the shifts' hours | src/control_room.stet and share/shift.stet |
| The screens | site/src/, from app.stet |

The page uses Stet's look, extra/data_table for every table, and the dialog, toasts, menus and combobox widgets. Stet has no charts, so the bars and timelines are drawn with CSS. It leaves out widgets/tooltips, since the few hints are plain `title`s, and widgets/tabs, since each screen has its own address.

After changing a saved type, run `stet accept` and commit saved/. A release from before bookings can't open newer data, and one from before swaps can't once a swap has been made, so going back to one takes a backup.

## Putting it online
Stet's pages are experimental.

For a hosting service, run `stet release --verify --target x86_64-linux-gnu` and then `stet deploy docker`, which adds a Dockerfile and out/backup. Ship everything in out/, and give it these settings. `stet doc DEPLOY BACKUPS` has the rest.
- HOST=0.0.0.0 serves other machines, and PORT is 8080 by default. HOSTS lists the names that people call it by, separated by commas, such as notes.example.com or a router's nas.lan or nas.fritz.box. The server refuses any other, apart from an address or a local name such as localhost.
- STET_BEHIND_PROXY=https says that a proxy in front of it handles TLS. With no proxy, as on a local network, set it to `none`. Passwords and cookies then travel unencrypted.
- DATA is the folder that it saves in, which has to be on a disk that lasts. After the first start, set DATA_THERE=1, so that it won't start empty if that disk is missing. Back it up with `out/backup --from FOLDER --to NEW_FOLDER`, and never with cp.
- ADMIN_EMAIL and ADMIN_PASSWORD add an admin. Use an address that's yours, since its mail can reset the password. If no admin can sign in, a new address adds another.
- SMTP is the mail relay's HOST:PORT, and SMTP_LOGIN is user:password@HOST if it needs a login. MAIL_FROM is the sender's address, and SITE_URL is where a mail's links lead.
