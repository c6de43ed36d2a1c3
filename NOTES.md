# Notes

## Open questions
None.

## Rules that must always hold
### Who may see and do what
- A **visitor** sees only the forms for signing in and joining.
- A **newcomer** has an account that isn't yet matched to anyone on the roster. They see nothing of the collaboration, and can change nothing in it.
- A **researcher** sees the standings, the rota, the schedule, the outlook and the roster. They hand in, correct and withdraw their own shifts, and make and cancel their own bookings, and nobody else's.
- A researcher's account makes at most 500 changes to shifts and bookings in a calendar day, Geneva time. Coordinators have no limit, and what they do uses up nobody's allowance.
- A **coordinator** also keeps the institutes, the posts and the roster, lets newcomers in, accepts and returns shifts, swaps bookings, and may book, cancel, hand in, correct or withdraw for someone else.
- An **admin** is a coordinator who also gives out roles.
- In a shift's or a booking's history and in the record of membership dates, coordinators see each author's email address beside their name, so nobody can pass for someone else. Researchers aren't given these addresses.
- What's written about a shift, in a note or a reason for returning it, is read only by whoever served it and by coordinators.
- Only a booking's person and coordinators are told whether it's due, and who made or cancelled it.

### Shifts
- Two people are never credited for the same post on one shift.
- Nobody has two claims on one shift, even for different posts.
- A shift can't be handed in until it has ended.
- A retired post takes no new shifts, and nobody can give one of its old ones another date or period there.
- Only a coordinator accepts or returns a shift, and only if it and its points are as they saw them.
- A shift is accepted only if its rivals and its institute are also as the coordinator saw them.
- A correction changes only what its author changed.
- An accepted shift can't be changed or withdrawn. A coordinator has to return it first.
- A shift is accepted for its post's rate on the shift's date, and that rate can't change while it's accepted. So a night is worth more than that date's day or evening at the same post.
- An accepted shift keeps its points. So one that was accepted before rates had first days may not be at its date's rate.
- A shift never passes to another person, and neither it nor its history is ever erased.
- Each change to a shift is in its history, which says truly who did what to which slot, and when.

### Bookings
- Two people are never booked for one post on one shift.
- Nobody is booked twice on one shift, or on two shifts in a row, even by a coordinator.
- Whoever is booked is a member on that date.
- A booking earns nothing. The standings never depend on bookings, and the outlook's balances add up to zero.
- A booking is made at an open post, before its shift ends. A researcher has to make it before the shift starts, for a date no later than the end of next year. Neither binds a coordinator.
- A researcher cancels a booking only if its date is at least 7 days after today, or it's due. Cancelling changes no shift that was handed in.
- A post isn't retired while it has a booking that's due or hasn't ended.
- A booking is never moved, passed on or erased, and says truly who made it and who cancelled it, and when.
- Only a coordinator swaps bookings. They're two different people's, and neither is cancelled or has ended.
- In a swap, both seats change hands or neither does, and nobody else can get either in between.
- A swap changes no other booking, no shift that was handed in, and nothing in the standings.

### Membership and credit
- Nobody belongs to two institutes on the same day.
- Credit stays with the institute that a person belonged to on the shift's date.
- Every accepted shift has such an institute, so no point is left without one.
- Each change of dates is recorded, with who saved which dates, and when.

### Names
- Invisible characters never let a post, a person or a short name be added twice, by adding or by renaming. README.md says which characters count.

### Shares
- A month's shares are whole points that add up to the points accepted for that month.
- They're divided by days of membership: each is less than a point from its exact part.
- An institute with no members in a month owes nothing for it, and one with more days never owes less than one with fewer.
- Two institutes whose days match in every month of a year owe within one point of each other for it.
- What some institutes are ahead, the others are behind.

## Other rules that a user would notice
- The control room keeps Geneva time, and has three shifts a day: 07:00–15:00, 15:00–23:00 and 23:00–07:00.
- A shift's date is the day that it starts on, so the night of 31 January counts in January.
- A membership includes both its first and its last day. Dates run from 1980 to 2099.
- The year is the calendar year, and nothing is carried over from the one before.
- Shares are rounded down, and the points left over go to those who lost most by that. An exact tie goes to the institute whose share was more than its exact part in fewer of that year's earlier months, and then to the one added first. So a change to one month can move a tied point in that year's later months.
- The standings leave out an institute that had no members at the time.
- The month that's under way is divided by the days of the whole month, as far as they're recorded.
- No month is ever closed: shares and credit follow the dates as they're recorded now. The form for dates warns of the credit that a correction would move, among the shifts that were accepted when it was last drawn. Every version of the dates is kept.
- Everyone's day of membership weighs the same, whether they're a student, part-time or emeritus.
- People on the roster count toward their institute's share whether or not they have an account.
- A person on the roster has at most one account.
- Someone who has left can still sign in, and hand in shifts from when they were a member, until their account is disabled.
- Two people may both hand in the same post. The coordinator sees the dispute, and can accept only one.
- A shift's rivals are the other people whose claims to that post and shift are waiting. One more or one fewer stops an acceptance, but a renamed person or institute doesn't. Neither rivals nor the institute stop a return, a correction or a withdrawal.
- Once someone is credited for a post, nobody else can hand it in unless a coordinator returns that shift.
- The rota shows everyone the accepted and waiting shifts, but not the returned or withdrawn ones.
- A person's dates can't be changed so that an accepted shift falls outside them. That shift has to be returned first.
- Review lists up to 200 of one person's waiting shifts, the earliest first, and the rest follow as those are decided. A shift's history is shown 50 steps at a time.
- A coordinator may accept their own shift. Its history says who accepted it.
- Shifts that are accepted together are all accepted, or none is.
- Up to 14 days in a row can be handed in at once. If one of them is refused, none is saved.
- Each shift that a researcher hands in, corrects or withdraws, and each booking that they make, cancel or hand in, is one of their day's 500 changes, and a refused request is none. A request that would pass 500 is refused whole, with the words "500 changes to shifts and bookings", and says to try tomorrow or ask a coordinator.
- Return's dialog shows the shift's post, points and note, and stays open with its words, whatever happens to other shifts. If the shift itself changes, the next press is refused, and the dialog shows it as it is now. On Review, one that's no longer waiting can't be returned. Likewise, a question about cancelling a booking stays for as long as that booking is in the list, on any page.
- Returning a shift takes a reason. Its researcher can correct it and hand it in again, or withdraw it.
- Correct opens with the note from the shift's latest hand-in or correction, whoever is correcting it, and also after a return. A reason for returning never becomes the note. The note can be changed or cleared, and the history keeps each version.
- Coordinators have no list of others' returned shifts. If the person has no account, nothing links to the shift or its history, and it has to be handed in afresh.
- A post is worth 1 to 100 points, and 1 to 100 more at night. Each rate has a first day, and a post's first rate reaches back to 1980. Renaming or retiring a post leaves its rates alone.
- Changing a post's points asks for a first day, and suggests tomorrow. The new rate replaces all of that post's rates from that day on, for shifts that are waiting too. It's refused if the post has an accepted shift on or after that day, and the refusal gives the latest such date.
- Setup lists each post's rates with their first days. A shift that isn't accepted is shown at the rate for its date, as are the posts in the forms that hand one in.
- A shift at a retired post can still be handed in again as it stands, moved to an open post, withdrawn, returned or accepted.
- Institutes, posts and people are renamed, and never removed. Someone who was added by mistake counts for nothing once their dates are cleared.
- A person or a post can't be given another's name, nor an institute another's short name. Case, extra spaces and invisible characters don't make a name different, but accents do. None of them can be given a name that has only invisible characters.
- Only a name that's added or changed is checked. So two that are alike in older data both still count, and either can be edited or renamed.
- Every server offers the sample, until a post or an institute is added, and it can't be removed. It matches the coordinator who loads it to its first person, and has bookings for the coming weeks.

### Booking and the schedule
- Up to 14 days in a row are booked at once, all or none. A refusal names the earliest date at fault, and why.
- Rest goes by bookings alone, including those that have ended. It doesn't limit what can be handed in, and what's handed in doesn't limit booking.
- Schedule shows each post on each shift of a month, with its points on that date, and who's booked, with their institute on that date. A retired post is listed only in a month when it has a booking.
- From 390 pixels wide, Schedule and "Who served" show all three shifts without scrolling sideways, and each name in full, with its post. A word is broken only if it's wider than its seat.
- In the current month, Schedule marks today, by Geneva's calendar, and has a link to it near the top.
- An empty seat is one at an open post that isn't booked and hasn't ended. One that's under way counts, though only a coordinator can still book it.
- A booking is due once its shift has ended, unless someone is credited for that post, or its person has a waiting, returned or accepted claim on that shift, at any post. So it can become due again.
- My shifts lists the viewer's due and coming bookings, and Review lists everyone's that are due. A person's page links to all of theirs, for them and for coordinators, with the past and cancelled ones 50 at a time.
- Due bookings are handed in singly or together, all or none, under the usual rules and with no note. One that becomes due again at a retired post can only be cancelled, and doesn't stop the post from being renamed.
- Anyone can hand in a shift that someone else was booked for. While it's waiting, it says who that was. A booking isn't a rival, and doesn't stop an acceptance.
- Bookings are cancelled singly or together, all or none. A researcher who may not is told to ask a coordinator, who can cancel any. One that's already cancelled is refused, whoever has the seat now. Whether someone served a due booking is taken at their word.
- A change of dates that would leave a booking outside its person's memberships is refused, and names the earliest. That includes a booking that has ended, until it's cancelled.
- Bookings don't stop a change of rate, and are shown at the new one.
- The outlook is where each institute would stand after all twelve months of the year if every booking were accepted, by the same rules as the standings. It leaves out a booking whose post or person is already credited on that shift, and waiting claims add nothing. It lists each institute that has members at some time in that year.

### Swaps
- A swap starts from a booking's page, and its confirmation names both people and both seats. The two needn't share a post, a period or a month. One that's under way can be swapped, and no notice is needed.
- It cancels both bookings, and books each person for the other's seat. So the old ones are listed as cancelled, and the new ones are cancelled, handed in and swapped like any other.
- It's refused, with the reason, if either person wouldn't be a member on their new date, or would be booked twice on one shift or on two in a row. The seat that they give up doesn't count against their rest.
- It's refused if either seat has changed hands since the coordinator saw it, even if it has since changed back.
- Each person's old and new bookings say that it was a swap, who made it and when, and link to each other. Neither person can open the other's.
