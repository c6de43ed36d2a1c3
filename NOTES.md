# Notes
[README.md](README.md) explains the words that are used here.

## Open questions
None.

## Rules that must always hold
### Who may see and do what
- A **visitor** sees only the forms for signing in and joining.
- A **newcomer** has an account that isn't yet matched to anyone on the roster. They see nothing of the collaboration, and can change nothing in it.
- A **researcher** sees the standings, the rota, the schedule, the outlook and the roster. They hand in, correct and withdraw their own shifts, and make and cancel their own bookings, and nobody else's.
- A **coordinator** also keeps the institutes, the posts and the roster, lets newcomers in, accepts and returns shifts, swaps bookings, and may book, cancel, hand in, correct or withdraw for someone else.
- An **admin** is a coordinator who also gives out roles.
- Wherever a history or a record of dates names an author, coordinators also see their email address, so nobody can pass for someone else. Researchers aren't given these addresses.
- A shift's notes, and the reasons for returning it, are read only by whoever served it and by coordinators.
- Only a booking's person and coordinators are told whether it's due, and who made or cancelled it.

### The daily limit
- A researcher's account makes at most 500 changes to shifts and bookings in a calendar day, Geneva time. Each shift that they hand in, correct or withdraw is one, and so is each booking that they make, cancel or hand in. A request that would pass 500 is refused whole, and says to try tomorrow or ask a coordinator. A refused request counts for nothing, and so does whatever a coordinator does.

### Shifts
- Two people are never credited for the same post on one shift.
- Nobody has two claims on one shift, even for different posts.
- A shift can't be handed in until it has ended.
- A correction changes only what its author changed.
- A shift is accepted or returned only if it and its points are as the coordinator saw them.
- Two people may both hand in one seat, and while their claims are waiting, they're **rivals**. An acceptance also needs the shift's rivals and its institute to be those that the coordinator saw, though they may have been renamed. Once one is accepted, nobody else can hand in that seat or be accepted for it, unless that shift is returned.
- An accepted shift can't be changed or withdrawn. A coordinator has to return it first.
- A shift never passes to another person, and neither it nor its history is ever erased.
- Each change to a shift is in its history, which says truly who did what to which seat, and when.

### Posts
- A post's **rate** is 1 to 100 points, and 1 to 100 more at night. Each has a first day, and a post's first rate reaches back to 1980. Setup lists them all, and suggests tomorrow for a new one. That replaces all from its first day on. It's refused if the post has an accepted shift on or after that day, and the refusal gives the latest such date. A shift is accepted for the rate on its date, and keeps those points, so a night is worth more than that date's day or evening at the same post. Only a shift that was accepted before rates had first days may be at another rate. Whatever isn't accepted is shown at the rate for its date.
- A post can't be **retired** while it has a booking that's due or hasn't ended, and once it is, it takes no new shifts or bookings. Its old shifts can't be given another date or period there, but can still be handed in again as they stand, moved to another post, withdrawn, returned or accepted. A booking that becomes due again there can only be cancelled. The rota lists the post only in a month when it has an accepted or waiting shift, and Schedule only in one when it has a booking that isn't cancelled.

### Bookings
- Two people are never booked for one post on one shift.
- Nobody is booked twice on one shift, or on two shifts in a row, even by a coordinator. This goes by bookings alone, including those that have ended.
- A booking earns nothing. The standings never depend on bookings, and the outlook's balances add up to zero.
- A booking is made before its shift ends. A researcher has to make it before the shift starts, for a date no later than the end of next year.
- A researcher cancels a booking only if its date is at least 7 days after today, or it's due. Cancelling changes no shift that was handed in.
- A booking is never moved, passed on or erased, and says truly who made it and who cancelled it, and when.
- A swap is of two different people's bookings, neither of which is cancelled or has ended. Both seats change hands or neither does, and nobody else can get either in between. It changes no other booking, and no shift that was handed in.

### Membership and credit
- Nobody belongs to two institutes on the same day.
- Credit stays with the institute that a person belonged to on the shift's date.
- Every accepted shift, and every booking that isn't cancelled, is on a day when its person is a member. A change of dates that would leave one outside is refused, until that shift is returned or that booking is cancelled.
- Each change of dates is recorded, with who saved which dates, and when.

### Names
- Invisible characters never let a post, a person or a short name be added twice, by adding or by renaming. README.md says which characters count.

### Shares
- A month's shares are whole points that add up to the points accepted for that month.
- They're divided by days of membership: each is less than a point from its exact part.
- An institute with no members in a month owes nothing for it, and one with more days never owes less than one with fewer.
- Two institutes whose days match in every month of a year owe within one point of each other for it.
- What some institutes are ahead, the others are behind.

## Other rules that a user would notice
### The roster and the standings
- A membership includes both its first and its last day. Dates run from 1980 to 2099.
- Everyone's day of membership weighs the same, whether they're a student, part-time or emeritus, and whether or not they have an account.
- Someone who has left can still sign in, and hand in shifts from when they were a member, until their account is disabled.
- The year is the calendar year, and nothing is carried over from the one before.
- The month that's under way is divided by the days of the whole month, as far as they're recorded.
- No month is ever closed: shares and credit follow the dates as they're recorded now, and a change to one month can move a tied point in that year's later months. The form for dates warns of the credit that a correction would move, among the shifts that were accepted when it was last drawn.
- Institutes, posts and people are renamed, and never removed. Someone who was added by mistake counts for nothing once their dates are cleared.
- Case and extra spaces don't make a name different, and a name needs a character that counts. Only a name that's added or changed is checked, so two that are alike in older data both still count, and either can be edited or renamed.
- Every server offers the sample, until a post or an institute is added. It matches the coordinator who loads it to its first person, and has bookings for the coming weeks.

### Several at once
- Up to 14 days in a row are handed in or booked at once. Those are all saved or none is, and so are shifts that are accepted together, and bookings that are handed in or cancelled together.
- A refusal names the earliest date that can't be booked, or the earliest booking that new dates would leave out.

### Handing in and reviewing
- Review lists up to 200 of one person's waiting shifts, the earliest first, and the rest follow as those are decided. A shift's history is shown 50 steps at a time.
- A coordinator may accept their own shift.
- A returned shift can be corrected and handed in again, or withdrawn.
- Return's dialog shows the shift's post, points and note, and stays open with its words, whatever happens to other shifts. If the shift itself changes, the next press is refused, and the dialog shows it as it is now. On Review, one that's no longer waiting can't be returned.
- Correct opens with the note from the shift's latest hand-in or correction, whoever is correcting it, and also after a return. A reason for returning never becomes the note. The note can be changed or cleared, and the history keeps each version.
- Coordinators have no list of others' returned shifts. If the person has no account, nothing links to the shift or its history, and it has to be handed in afresh.

### The rota and the schedule
- The rota shows everyone the accepted and waiting shifts, but not the returned or withdrawn ones.
- Schedule shows each seat of a month, with its points, and who's booked, with their institute on that date. In the current month it marks today, by Geneva's calendar, and has a link to it near the top.
- From 390 pixels wide, both show all three shifts without scrolling sideways, and each name in full, with its post. A word is broken only if it's wider than its seat.
- An empty seat is one that somebody could still be booked for. That includes one that's under way, which only a coordinator can book.

### Bookings and swaps
- My shifts lists the viewer's due and coming bookings, and Review lists everyone's that are due. A person's page links to all of theirs, for them and for coordinators, with the past and cancelled ones 50 at a time.
- A due booking is handed in with no note, and can become due again, as when its shift is withdrawn. Whether someone served it is taken at their word.
- Anyone can hand in a shift that someone else was booked for. While it's waiting, it says who that was.
- A researcher who may not cancel a booking is told to ask a coordinator, who can cancel any. One that's already cancelled is refused, whoever has the seat now.
- A question about cancelling a booking stays for as long as that booking is in the list, on any page.
- A swap starts from a booking's page, and its confirmation names both people and both seats. The two needn't share a post, a period or a month. One that's under way can be swapped, and no notice is needed.
- A swap is refused, with the reason, if either person couldn't be booked for their new seat. The seat that they give up doesn't count against their rest. It's also refused if either seat has changed hands since the coordinator saw it, even if it has since changed back.
- After a swap, each person's old booking is listed as cancelled, and their new one is like any other. Both say that it was a swap, who made it and when, and link to each other. Neither person can open the other's.
