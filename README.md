# Shift Credit

A web app for an experiment whose member institutes owe control room shifts in proportion to their people. Researchers book coming shifts and hand in those that they served, and a run coordinator accepts or returns them, swaps two people's bookings and keeps the membership dates. Each month's points are divided into whole shares by days of membership, and the standings show who is ahead or behind over the year. The schedule shows who is booked, and where each institute would stand if every booking were accepted.

[NOTES.md](NOTES.md) has who may do what, and the rules.

## Starting it
It's written in Stet, and `stet run --watch` and the tests also need Node 22.15 or later.

    ADMIN_EMAIL=you@example.com ADMIN_PASSWORD=a-long-password stet run --watch

Open http://127.0.0.1:8081 and sign in with those. The first screen leads you through adding posts, institutes and people, or loads a made-up collaboration to look around in. That sample can't be removed, so keep it off a real server.

Anyone can join, with a code that's mailed to them, but sees nothing until a coordinator matches their account to someone on the roster. `stet run` prints the mail. Admins make coordinators on the Accounts screen, and can demote or disable each other.

## What's proved, and what's only tested
`stet prove --thorough` shows these for every input. Each is about calls that return, and takes Stet's store at its word. "No mutation" includes loading the sample, and any mutation that's added later.
- **Days and credit.** In the standings and on an institute's page, its days are the calendar days that its people's memberships include, and no day of a person's counts twice. Each accepted shift counts once, in the month that it starts in, for the institute that its person belonged to on that date.
- **Shares.** A month's shares add up to its accepted points. Each is its exact part rounded down, and the points left over go to those who lost most by that, or in a tie to whoever was rounded up in fewer of that year's earlier months, and then to the lower id. So each is less than a point from its exact part, no days means no share, and more days never mean a smaller one. In a year's standings, two institutes whose days match in every month owe within a point of each other. That ids sort by age is the store's promise.
- **Standings.** Each institute that had members has one row, with its own figures, and those furthest ahead are first. The balances add up to zero, and the counts of accepted and waiting shifts are right. So are each person's days, shifts, nights and points on an institute's page. Which row is marked as the viewer's, the rota, a person's page and the spreadsheet are only tested.
- **One credit, one claim.** No mutation credits two people for one post on one shift, or gives anyone two claims on one shift. That's shown from rows that have no such clash, as a new server's don't. No mutation adds a shift at a retired post, moves one to it, or changes the date or period of one that stays there.
- **Membership.** No mutation accepts a shift from outside its person's memberships, or changes their dates so as to leave one outside.
- **Decisions.** No mutation lets anyone but a coordinator accept or return a shift, or change the institutes, posts or roster. None lets a researcher change another's shift or write in its history, passes a shift to another person, or erases a shift or its history. The mutations that accept and return shifts refuse one that has changed since the version that they're given, and accept it only for that version's points, and with the institute and the rivals that they're given. That the page gives them what it showed is only tested.
- **Points.** A shift is accepted for exactly its post's rate on its date, and after that it can only be returned. No mutation changes a post's rate for a date on which it has an accepted shift, so a night is worth more than that date's day or evening at that post. That leaves out shifts that were accepted before rates had first days, which keep their points. A new rate holds on each day from its first, and on none before, and renaming or retiring a post leaves its rates alone. The date in a refusal is only tested.
- **Time.** No mutation saves a shift that the control room's clock says hasn't ended. That clock is only tested, and it also decides which months have begun, and when a booking can be made, is due, or can be cancelled or swapped.
- **History.** Each change to a shift adds to its history, and each new entry has the caller, the time, the shift's slot and an action that fits the change. Only a correction moves a shift to another slot. Each change of dates is recorded with the caller, the time and the dates that were saved. The words of a correction's note or of a reason, and how a history is shown, are only tested. That includes its author's name and address. The function that looks those up gives an address only to a coordinator, and that no reply has one by another path is only tested.
- **Bookings.** No mutation books two people for one post on one shift, or anyone twice on one shift or on two in a row. That's shown from rows that have no such clash, as a new server's don't. No mutation books someone outside their memberships, or changes their dates so as to leave a booking outside. None books a retired post or a shift that has ended, or lets a researcher book someone else, a shift that has started, or a date after next year. The date and the reason in a refusal are only tested.
- **Due and cancelled bookings.** The function that says whether a booking is due does so just as NOTES.md defines it. No mutation lets a researcher cancel another's booking, or their own unless it's due or at least 7 days away, and none retires a post that has a booking that's due or hasn't ended. A booking is never erased or changed, except to cancel it once, and both steps have the caller and the time. Only tested: the schedule, the lists of bookings, that a due booking is handed in as its own shift, and that nobody else is told what's due or who made or cancelled one.
- **Swaps.** No mutation lets anyone but a coordinator swap a booking. A swap succeeds only for two different people's bookings that aren't cancelled and haven't ended. It then cancels both and books each person for the other's seat, under the rules for bookings above, so the same seats are taken as before. It changes no other booking, no shift and nobody's count of changes. That it's saved whole or not at all, with no other change in between, is the store's promise. Only tested: that a fair swap succeeds, the reason in a refusal, that the page sends the bookings that it named, and how the history shows a swap.
- **A booking earns nothing.** Booking, cancelling and swapping touch no shift, and the standings' figures are the same whatever the bookings are.
- **Outlook.** Each institute that has members in the year has one row, with its points earned, its points booked at their dates' rates, and its share of both over twelve months, by the same rule for rounding and ties. A booking is left out just when it's cancelled, or its post or its person is credited on that shift. The balances add up to zero. The rows' order, and which is marked as the viewer's, are only tested.
- **Daily limit.** Each step that a researcher adds to a shift's history, and each booking that they make or cancel, counts once toward their account's 500 for that day by the control room's clock, and no mutation takes them past that. Nothing else changes the count, and a coordinator's changes count toward nobody's. That a request within the limit succeeds is only tested.
- **Notes.** Each note or reason is filed under whoever served the shift. Apart from the store's rules, one function can read it, and only for that person or a coordinator. It's reached only through one that returns up to 50 steps at a time. That no reply gives its text away by some other path is only tested.

These are checked on every save, and not proved: that a row's institute, person and post exist, that only a coordinator names someone else's account, that an accepted shift's history ends with its acceptance, and that names and a person's account are unique. The proofs tell posts and people apart by id, so they wouldn't notice one who was added twice under different spellings. Overlapping dates are refused as they're read from a request. The proofs don't cover rows that another release saved, but a start refuses shifts and bookings that clash or lack an institute, and rows that share a name or have a misfiled note.

`stet test --thorough --scripts` tests the rest. Nothing about the page is proved. That a valid request succeeds is only tested.
- src/model.tests plays drawn histories of moves, gaps, leap days, disputes, returns, corrections, new rates and retired posts on the server and on a plain model. The two have to allow the same steps and give the same figures, rota and credited shifts. Other histories begin with bookings and swaps, and also compare the schedule, what's due and the outlook.
- src/allowance.tests checks the daily limit against a plain count, through drawn changes, refusals, promotions, restarts and midnights.
- src/control_room.tests compares the start and end of each shift from 1996 to 2099 with the law on summer time.
- src/access.tests calls each route as a newcomer and as another researcher, and searches for a request that breaks a rule or panics. It also checks that another researcher's replies don't depend on a note, an email address, whether a shift was returned or withdrawn, whether a booking is due, or who made it.
- Other tests break each store rule on purpose, read each screen's figures and drawings back against answers worked out by hand, and try stale screens, races, lost replies and crashes.
- That Schedule's link brings today into view on a phone takes a real browser, so the gate leaves it out. Run `stet test --browser src/schedule.tests --only "on a phone"`.
- test/large.py runs the built server with 47 institutes, some 500 people and a year of bookings, and swaps two months of those. slow/flood.py, which you run by hand, checks that a researcher's flood stops at 500 changes, and that Review still works once a coordinator has saved 300 MB for them.

## Finding your way
| To see | Read |
|-|-|
| The saved data and its rules | src/state.stet, src/rules.stet, src/history_rules.stet and src/booking_rules.stet |
| Who may see what | src/access.stet |
| How shares are worked out | src/shares.stet, src/ledger.stet and share/membership.stet |
| What each figure is proved to be | src/figures.stet, and the ends of src/standings.stet, src/institute_year.stet and src/outlook.stet. src/proofs/ has the working |
| Rates, and how they change | share/shift.stet and src/posts.stet |
| Bookings, swaps, the schedule and the outlook | src/bookings.stet, src/schedule.stet and src/outlook.stet |
| The daily limit | src/allowance.stet |
| The time zone and the shifts' hours | src/control_room.stet and share/shift.stet |
| The screens | site/src/, from app.stet |

The page uses Stet's look, extra/data_table for every table, and the dialog, toasts, menus and combobox widgets. Stet has no charts, so the bars and timelines are drawn with CSS. It leaves out widgets/tooltips, since the few hints are plain `title`s, and widgets/tabs, since each screen has its own address.

After changing a saved type, run `stet accept` and commit saved/. A release from before bookings can't open newer data, and one from before swaps can't once a swap has been made, so going back to one takes a backup.

## Putting it online
Stet's pages are experimental.

For a hosting service, run `stet release --verify --target x86_64-linux-gnu` and then `stet deploy docker`, which adds a Dockerfile and out/backup. Ship everything in out/, and give it these settings. `stet doc DEPLOY BACKUPS` has the rest.
- HOST=0.0.0.0 serves other machines, and PORT is 8080 by default. HOSTS lists the names that people call it by, separated by commas, such as notes.example.com or a router's nas.lan or nas.fritz.box. The server refuses any other, apart from an address or a local name such as localhost.
- STET_BEHIND_PROXY=https says that a proxy in front of it handles TLS. With no proxy, as on a local network, set it to `none`. Passwords and cookies then travel unencrypted.
- DATA is the folder that it saves in, which has to be on a disk that lasts. After the first start, set DATA_THERE=1, so that it won't start empty if that disk is missing. Back it up with `out/backup --from FOLDER --to NEW_FOLDER`, and never with cp.
- ADMIN_EMAIL and ADMIN_PASSWORD add an admin. Use an address that's yours, since its mail can reset the password. If no admin can sign in, a new address adds another.
- SMTP is the mail relay's HOST:PORT, and SMTP_LOGIN is user:password@HOST if it needs a login. MAIL_FROM is the sender's address, and SITE_URL is where a mail's links lead.
