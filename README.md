# Shift Credit

A web app for an experiment whose member institutes owe control room shifts in proportion to their people. Researchers hand in the shifts that they served, and a run coordinator accepts or returns them and keeps the membership dates. Each month's points are divided into whole shares by days of membership, and the standings show who is ahead or behind over the year.

[NOTES.md](NOTES.md) has the open questions, who may do what, and the rules.

## Starting it
It's written in Stet, and `stet run --watch` and the tests also need Node 22.15 or later.

    ADMIN_EMAIL=you@example.com ADMIN_PASSWORD=a-long-password stet run --watch

Open http://127.0.0.1:8081 and sign in with those. The first screen leads you through adding posts, institutes and people, or loads a made-up collaboration to look around in. That sample can't be removed, so keep it off a real server.

Anyone can join, with a code that's mailed to them, but sees nothing until a coordinator matches their account to someone on the roster. `stet run` prints the mail. Admins make coordinators on the Accounts screen, and can demote or disable each other.

## What's proved, and what's only tested
`stet prove --thorough` shows these for every input:
- **Shares.** Given a month's days and accepted points, the shares add up to those points, each is less than a point from its exact part, and an institute with no days owes nothing. Counting the days, finding the month's shifts, and who gets a left-over point are only tested.
- **Credit.** The institute that's looked up for a date is the one whose membership includes it. No mutation accepts a shift from outside its person's memberships, or changes their dates so as to leave one outside. That the standings use this lookup is only tested.
- **Decisions.** No mutation lets anyone but a coordinator accept or return a shift, or change the institutes, posts or roster. None lets a researcher change another's shift, passes a shift to another person, or erases a shift or its history.
- **Points.** A shift is accepted for exactly its post's rate, which is higher at night, and after that it can only be returned. The function that accepts one refuses if someone is already credited for that post on that shift.
- **Time.** No mutation saves a shift that the control room's clock says hasn't ended. That clock is only tested.
- **Notes.** One function can read a saved note or reason, and only for the person it's filed under or a coordinator. That it's filed under whoever served the shift, and what a query does with the text, are only tested.

These are checked on every save, and not proved: one credit for each post on a shift and one claim for each person (by unique indexes), no overlapping memberships, and a history entry for each change to a shift or to someone's dates.

`stet test --thorough --scripts` tests the rest. Nothing about the page is proved. The tests read each screen's figures and drawings back against answers worked out by hand, call each route as a newcomer and as another researcher, and try stale screens, races, lost replies and crashes. test/large.py runs the built server with 47 institutes and some 500 people.

## Finding your way
| To see | Read |
|-|-|
| The saved data and its rules | src/state.stet and src/rules.stet |
| Who may see what | src/access.stet |
| How shares are worked out | src/shares.stet, src/ledger.stet and share/membership.stet |
| The time zone and the shifts' hours | src/control_room.stet and share/shift.stet |
| The screens | site/src/, from app.stet |

The page uses Stet's look, extra/data_table for every table, and the dialog, toasts, menus and combobox widgets. Stet has no charts, so the bars and timelines are drawn with CSS. It leaves out widgets/tooltips, since the few hints are plain `title`s, and widgets/tabs, since each screen has its own address.

After changing a saved type, run `stet accept` and commit saved/.

## Putting it online
Stet's pages are experimental.

For a hosting service, run `stet release --verify --target x86_64-linux-gnu` and then `stet deploy docker`, which adds a Dockerfile and out/backup. Ship everything in out/, and give it these settings. `stet doc DEPLOY BACKUPS` has the rest.
- HOST=0.0.0.0 serves other machines, and PORT is 8080 by default. HOSTS lists the names that people call it by, separated by commas, such as notes.example.com or a router's nas.lan or nas.fritz.box. The server refuses any other, apart from an address or a local name such as localhost.
- STET_BEHIND_PROXY=https says that a proxy in front of it handles TLS. With no proxy, as on a local network, set it to `none`. Passwords and cookies then travel unencrypted.
- DATA is the folder that it saves in, which has to be on a disk that lasts. After the first start, set DATA_THERE=1, so that it won't start empty if that disk is missing. Back it up with `out/backup --from FOLDER --to NEW_FOLDER`, and never with cp.
- ADMIN_EMAIL and ADMIN_PASSWORD add an admin. Use an address that's yours, since its mail can reset the password. If no admin can sign in, a new address adds another.
- SMTP is the mail relay's HOST:PORT, and SMTP_LOGIN is user:password@HOST if it needs a login. MAIL_FROM is the sender's address, and SITE_URL is where a mail's links lead.
