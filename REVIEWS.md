# Reviews

## 9 January 2027, at bc3455e
Two small bugs. Apart from the first, I found no wrong figure, lost record or leak.

### What I tried
- **The built server:** visitors, a disabled account, invitations that are sent again or withdrawn by the wrong rank, repeated and empty ids, odd cursors and names, and the last dates that can be booked.
- **Size:** 200 institutes, 3,000 people, 10 posts, five years of accepted shifts and two of bookings. The standings, outlook, schedule, rota and roster each took under 0.1 s.
- **Races and restarts:** eight callers made some 3,000 swaps at once, through three kills. The same seats stayed taken, everyone kept their number of bookings, and the standings didn't move.
- **The page, partly in Chromium:** dialogs that are abandoned, reloaded or overtaken by someone else's change, two editors of one person's dates, a swap on a phone with a double click and a lost reply, screens left open past midnight, odd addresses, other time zones and the spreadsheet.

### Bugs
**1. Some invisible characters still make a name different, so a post or a person can be added twice.**
- **Input:** Ann is at Bern and Bo at Oslo, both since 2020, and there's a post "Leader", worth 10 points. A coordinator adds the post "Leader" followed by U+FFFC, the mark that a picture can leave in pasted text. Ann's day shift of 4 June 2026 is handed in at one, and Bo's at the other. The coordinator accepts both, and then adds "Ann" followed by U+FFFC to Bern, from 2020.
- **Right answer:** the second post and the second Ann are refused, as that post's name is with U+200B. NOTES.md says that "invisible characters don't make a name different".
- **What it did:** it saved both. In Chromium, Setup shows the two posts' names exactly alike. Neither claim had a rival, and both people were credited as Leader for that shift. The second Ann moved the shares from 10 and 10 to 13 and 7. U+2800 and U+FFF9 also get through and show as nothing, and U+2800 does so in an institute's short name too. Only a coordinator can enter these.

**2. On Review, someone else's hand-in can close the Return dialog while a coordinator is typing in it.**
- **Input:** Ann's day shifts of 1 to 20 December 2026 are waiting. On Review, a coordinator chooses Return for the 15th, and types a reason. Meanwhile Bo hands in the nights of 1 to 14 December.
- **Right answer:** the dialog stays, since nothing about Ann's shift has changed. It does stay with 5 shifts waiting and 3 handed in.
- **What it did:** the dialog vanished, and Ann's shift was now on page 2. A notice quoted the reason, but Return then opened empty, so it has to be entered again. Nothing wrong was saved.

### For the owner to decide
Each of these follows NOTES.md or README.md, and I saw each happen.
1. **Should a swap be able to give someone 16 hours in a row?** Bo is booked for today's day shift and Ann for the evening. At 14:59 a coordinator swaps them, with no warning. Bo, who has been on since 07:00, now has the evening too. The seat that's given up doesn't count against rest, even when it's nearly over.
2. **Should a booking still count in the outlook once its claim has been returned?** Di's night was handed in from her booking, and returned with "Wasn't there". Her institute keeps its 15 booked points until a coordinator cancels the booking, but it's no longer due, so Review doesn't list it. As Di has no account, no screen links to the returned shift either.
3. **Should coordinators be told of a no-show?** Ann cancels her booking once it's due, and it leaves both Schedule and Review. Only her own list of bookings still has it.
4. **Should one researcher be able to hold hundreds of seats?** One took 491 in a day, within the daily limit. Disabling the account leaves them all booked, and counted in the outlook.
5. **Should names that only look alike be refused?** "Ann" and "Ann" with a Cyrillic A were both added to the roster, where each counts toward the share.
