# Shift Credit

Shift Credit is a web app for an experiment whose control room is staffed around the clock, and whose member institutes owe shifts in proportion to their people. Researchers hand in the shifts that they've served, and a run coordinator accepts or returns them. The app then shows which institutes are ahead or behind over the year. Researchers can also book the shifts that are still to come.

## The words that it uses
- A **shift** is a day (07:00–15:00), an evening (15:00–23:00) or a night (23:00–07:00), in Geneva time. Its date is the day that it starts on.
- A **post** is a job that has to be done on every shift, such as Leader. Its **rate** is the points that it's worth, with more for a night. A post that's no longer needed is **retired**.
- A **seat** is one post on one shift. In the code, a `Slot` says which.
- The **roster** lists the people, with the dates when each was a member of which institute.
- To **hand in** a shift is to claim that you served a seat. The claim waits until a coordinator **accepts** it, which credits its points to your institute, or **returns** it with a reason. The **rota** shows who served each seat.
- An institute's **share** is the part of a month's accepted points that it owes, by its people's days of membership. Its **balance** is what it has earned less its share, and the **standings** list the balances for a year.
- A **booking** is a plan to serve a seat, and earns nothing. It's **due** once its shift has ended and it still has to be handed in. A coordinator can **swap** two people's bookings.
- The **schedule** shows who is booked, and the **outlook** shows where each institute would stand at the end of the year if every booking were accepted.

[NOTES.md](NOTES.md) says who may do what, and has the rest of the rules.

## One shift, from an empty server to the standings
The app is written in Stet. To run it like this, or to test it, you also need Node 22.15 or later. Start it from this folder:

    ADMIN_EMAIL=you@example.com ADMIN_PASSWORD=a-long-password stet run --watch

1. Open http://127.0.0.1:8081, and sign in with that address and password. You're an admin, who can do all that a coordinator can.
2. On **Setup**, choose **Add a post**. Save it with the name Leader, 10 points for a shift, and 5 extra for a night.
3. Choose **Add an institute**, and save University of Bern with the short name Bern. Do the same for University of Oslo, as Oslo.
4. On **Roster**, choose **Add a person** three times, to put Ann at Bern, and Bo and Cy at Oslo. Give each 1 January 2020 as their first day.
5. On **My shifts**, choose **Hand in a shift**. Pick Ann under "Served by", enter 4 June 2026 as the date, choose **Night**, and press **Hand in**.
6. On **Review**, Ann's shift is waiting, and is worth 15 points. Press **Accept**.
7. Open the standings for 2026, at http://127.0.0.1:8081/?year=2026.

| Institute | Earned | Share | Balance |
|-|-|-|-|
| Bern | 15 | 5 | +10 |
| Oslo | 0 | 10 | −10 |

In June, Bern had 30 days of membership and Oslo had 60. So Bern owes a third of that month's 15 points, and is 10 ahead.

In real use, researchers hand in their own shifts. Anyone can join, with a code that's mailed to them, but they see nothing until a coordinator matches their account to someone on the roster. That's done on **Accounts**, where admins also make coordinators, and can demote or disable each other. While you're trying the app, `stet run` prints the mail.

All of this is saved in the folder data/, so stop the server and remove that folder to start again. An empty server's first screen also offers **Load a sample collaboration**, which gives you more to look at. The sample can't be removed from the data that it's in, so keep it off a real server.

## When two names are the same
What's invisible depends on the font. So only letters, accents, digits, punctuation, signs such as + and €, and plain spaces tell two posts, people or short names apart. Any other character is ignored, and if either name has one, so are their spaces.

The rule has limits both ways. Emoji and other pictures, such as ★ and °, are ignored even where they're drawn, so "Leader ★" is refused beside "Leader". And a coordinator has to judge names that look alike in any other way: by letters from another alphabet, by a letter or accent that their font leaves blank, or by being spelled backwards and shown from right to left. An account's display name isn't checked in this way.

## What's proved, and what's only tested
The figures, and the rules about what may be saved, are proved for every request that the server answers, including the one that loads the sample. The page, signing in, the clock and most of who may see what are only tested. These two commands check all of it, and take a few minutes each:

    stet prove --thorough
    stet test --thorough --scripts

### Proved about the figures
- **Days.** An institute's days are the calendar days that its people were members, and no day of a person's counts twice.
- **Credit.** Each accepted shift counts once, in the month that it starts in, for the institute that its person belonged to on that date.
- **Shares.** A month's shares add up to its accepted points. Each is its exact part rounded down, and the points left over go to those who lost most by that. A tie goes to whoever was rounded up in fewer of that year's earlier months, and then to whoever was added first.
- **Fairness.** A share is less than a point from its exact part. No days means no share, and more days never mean a smaller one. Two institutes whose days match in every month owe within a point of each other for the year.
- **Standings.** Each institute that had members has one row, with its own figures, and no other has any. Those furthest ahead are first. The balances add up to zero. The counts of accepted and waiting shifts are right, and so is each person's line on an institute's page.
- **Outlook.** Each institute that has members in the year has one row, with its points earned, its points booked at their dates' rates, and its share of both over twelve months. The balances add up to zero. A booking counts unless it's cancelled, or its post or its person is already credited on that shift.

### Proved about shifts
- **One credit, one claim.** Two people are never credited for one seat, and nobody has two claims on one shift.
- **Handing in.** A shift can't be handed in until it has ended. A retired post takes no new shifts, and its old ones can't be moved to another time there.
- **Membership.** A shift is accepted only if its person was a member on that date, and their dates can't then be changed to leave it out.
- **Who changes what.** Only a coordinator accepts or returns a shift, or changes the institutes, posts or roster. A researcher can't change someone else's shift or write in its history. A shift never passes to another person.
- **Deciding.** A shift isn't accepted or returned if it has changed since the coordinator saw it. It's accepted only with the points, institute and rival claims that they saw.
- **Points.** A shift is accepted for its post's rate on its date, and after that it can only be returned. That rate can't change while it's accepted, so a night is worth more than that date's day or evening at that post. Shifts that were accepted before rates had first days keep their points, which may differ.
- **Rates.** A new rate holds from its first day on, and not before. Renaming or retiring a post leaves its rates alone.
- **History.** Each change to a shift is recorded, with who did what to which seat, and when. Only a correction changes the seat. Each change of membership dates is recorded too, and no shift or history is ever erased.

### Proved about bookings
- **No double booking.** Two people are never booked for one seat, and nobody is booked twice on one shift or on two in a row.
- **Booking.** Whoever is booked is a member on that date, and their dates can't be changed to leave the booking out. Nobody books a retired post or a shift that has ended. A researcher can't book someone else, a shift that has started, or a date after next year.
- **What's due.** A booking that isn't cancelled is due once its shift has ended, unless someone is credited for that seat, or its person has a waiting, returned or accepted claim to any post on that shift. A post can't be retired while it has a booking that's due or hasn't ended.
- **Cancelling.** A researcher cancels only their own booking, and only with notice or when it's due. A booking is never erased or changed, except to cancel it once, and it records who made and cancelled it, and when.
- **Swaps.** Only a coordinator swaps, and only two different people's bookings that aren't cancelled and haven't ended. Both are cancelled, each person is booked for the other's seat under the rules above, and no other booking changes.
- **A booking earns nothing.** Booking, cancelling and swapping change no shift, and no figure in the standings.

### Proved about limits and privacy
- **The daily limit.** A researcher's account makes at most 500 changes to shifts and bookings in a day. Each counts once, and nothing that a coordinator does counts toward anyone's.
- **Notes.** A shift's notes and reasons are looked up in one place, at most 50 at a time, and only for whoever served it or a coordinator.
- **Email addresses.** The lookup for an author's address gives it only to a coordinator.

### Checked on every save, and not proved
- The institutes, people and posts that a record refers to exist.
- A new name can be read, and isn't like another.
- A person has at most one account, and only a coordinator names someone else's.
- An accepted shift's history ends with its acceptance.
- Nobody's membership dates overlap. Any that do are refused as the request is read.

### Only tested
- **The page** is only tested. That includes what it shows, the totals that it adds up, the spreadsheet, and that it sends the shift or booking that was on the screen.
- **Access.** Signing in, giving out roles and who may see what are only tested. So is it that the two private lookups above are told truly who is asking, and that no reply gives a note or an address away by another path.
- **Requests.** It's only tested that a valid one succeeds, that a refusal gives the right reason, and that handing in, correcting, booking, cancelling and editing save just what was asked for.
- **Time.** The control room's clock says what today is, and when a shift starts and ends. That's only tested, and so is it that the notice for cancelling is 7 days.
- **Lists.** No proof covers the schedule, the rota, a person's page, the lists of shifts and bookings, how a history is shown, the outlook's order, or which institute is marked as yours.

### What the proofs take on trust
- Stet's store saves each change, such as a swap, whole or not at all, with no other in between. It also keeps institutes in the order that they were added.
- No person or post was added twice under different spellings, even ones that look the same.
- Any data from another release follows the rules. The server won't start if shifts or bookings clash or lack an institute, a name is used twice, or a note is filed under the wrong person. It does start with two names that differ only by a character such as U+FFFC, so that they can be renamed.

### How it's tested
Each feature's tests are beside its code. They read each screen's figures back against answers worked out by hand, and try stale screens, races, lost replies and crashes. These go further:

| File | What it does |
|-|-|
| src/model.tests | It plays generated histories of dates, disputes, rates, bookings and swaps on the server and on a plain model. The two have to allow the same steps and give the same answers. |
| src/rules.tests | It breaks each of the store's rules on purpose. |
| src/access.tests | It calls each route as a newcomer and as another researcher, and searches for a request that breaks a rule or panics. It also checks that their replies don't depend on what's private. |
| src/allowance.tests | It compares the daily limit with a plain count, through refusals, promotions, restarts and midnights. |
| src/naming.tests | It adds and renames generated names, with characters that a font might leave blank. |
| src/corrections.tests | It fills in Correct in generated ways, and checks that nothing else changes. |
| src/control_room.tests | It compares the hours of each shift from 1996 to 2099 with the law on summer time. |
| src/seat_tables.tests | It measures the schedule and the rota in Chromium, from 390 pixels wide up. |
| src/readme.tests | It follows the example above. |
| test/twins.py | It opens an older release's data that has names which are alike, and renames them. |
| test/large.py | It runs the built server with 47 institutes, some 500 people and a year of bookings. |

Two checks have to be run by hand:
- `stet test --browser src/schedule.tests --only "on a phone"` checks that the schedule's link to today brings all of it clear of a phone's bars.
- `stet build && python3 slow/flood.py` checks that a researcher's flood stops at 500 changes, and that Review still works once a coordinator has saved 300 MB for them.

## Finding your way
The server is in src/, the page is in site/, and what both use is in share/. [AGENTS.md](AGENTS.md) has what to know before you change them.

| To see | Read |
|-|-|
| The saved data and its rules | src/state.stet, src/rules.stet, src/history_rules.stet and src/booking_rules.stet |
| Who may see what | src/access.stet |
| Which names are alike | src/naming.stet |
| Handing in and deciding | src/shifts.stet, src/review.stet and src/obstacles.stet |
| How shares are worked out | src/shares.stet, src/ledger.stet and share/membership.stet |
| What each figure is proved to be | src/figures.stet, and the ends of src/standings.stet, src/institute_year.stet and src/outlook.stet. src/proofs/ has the working |
| Rates, and how they change | share/shift.stet and src/posts.stet |
| Bookings and swaps | src/bookings.stet, src/booking_pages.stet and src/swaps.stet |
| When a booking is due, or can be made or cancelled | src/booking_times.stet |
| The rota, the schedule and the outlook | src/rota.stet, src/schedule.stet and src/outlook.stet |
| The daily limit | src/allowance.stet |
| The time zone and the shifts' hours | src/control_room.stet and share/shift.stet |
| The screens | site/src/, from app.stet |

The page uses Stet's look, extra/data_table for every table, and the dialog, toasts, menus and combobox widgets. Stet has no charts, so the bars and timelines are drawn with CSS. It leaves out widgets/tooltips, since the few hints are plain `title`s, and widgets/tabs, since each screen has its own address.

After changing a saved type, run `stet accept` and commit saved/. A release from before bookings can't open newer data, and one from before swaps can't once a swap has been made, so going back to one takes a backup.

## Putting it online
Stet's pages are experimental.

For a hosting service, run `stet release --verify --target x86_64-linux-gnu` and then `stet deploy docker`, which adds a Dockerfile and out/backup. Ship everything in out/, and give it these settings. `stet doc DEPLOY BACKUPS` has the rest.
- HOST=0.0.0.0 serves other machines, and PORT is 8080 by default. HOSTS lists the names that people call it by, separated by commas, such as notes.example.com or a router's nas.lan or nas.fritz.box. The server refuses any other, apart from an address or a local name such as localhost.
- STET_BEHIND_PROXY=https says that a proxy in front of it handles TLS. With no proxy, as on a local network, set it to `none`. Passwords and cookies then travel unencrypted.
- DATA is the folder that it saves in, which has to be on a disk that lasts. After the first start, set DATA_THERE=1, so that it won't start empty if that disk is missing. Back it up with `out/backup --from FOLDER --to NEW_FOLDER`, and never with cp.
- ADMIN_EMAIL and ADMIN_PASSWORD add an admin. Use an address that's yours, since its mail can reset the password. If no admin can sign in, a new address adds another.
- SMTP is the mail relay's HOST:PORT, and SMTP_LOGIN is user:password@HOST if it needs a login. MAIL_FROM is the sender's address, and SITE_URL is where a mail's links lead.
