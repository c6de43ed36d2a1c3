# Reviews

## 9 January 2027, at bc3455e
Two small bugs. Apart from the first, I found no wrong figure, lost record or leak.

### What I tried
- **The built server:** visitors, a disabled account, invitations that are sent again or withdrawn by the wrong rank, repeated and empty ids, odd cursors and names, and the last dates that can be booked.
- **Size:** 200 institutes, 3,000 people, 10 posts, five years of accepted shifts and two of bookings. The standings, outlook, schedule, rota and roster each took under 0.1 s.
- **Races and restarts:** eight callers made some 3,000 swaps at once, through three kills. The same seats stayed taken, everyone kept their number of bookings, and the standings didn't move.
- **The page, partly in Chromium:** dialogs that are abandoned, reloaded or overtaken by someone else's change, two editors of one person's dates, a swap on a phone with a double click and a lost reply, screens left open past midnight, odd addresses, other time zones and the spreadsheet.

### Bugs
**1. Some invisible characters still make a name different, so a post or a person can be added twice.**
- **Input:** Ann is at Bern and Bo at Oslo, both since 2020, and there's a post "Leader", worth 10 points. A coordinator adds the post "Leader" followed by U+FFFC, the mark that a picture can leave in pasted text. Ann's day shift of 4 June 2026 is handed in at one, and Bo's at the other. The coordinator accepts both, and then adds "Ann" followed by U+FFFC to Bern, from 2020.
- **Right answer:** the second post and the second Ann are refused, as that post's name is with U+200B. NOTES.md says that "invisible characters don't make a name different".
- **What it did:** it saved both. In Chromium, Setup shows the two posts' names exactly alike. Neither claim had a rival, and both people were credited as Leader for that shift. The second Ann moved the shares from 10 and 10 to 13 and 7. U+2800 and U+FFF9 also get through and show as nothing, and U+2800 does so in an institute's short name too. Only a coordinator can enter these.

**2. On Review, someone else's hand-in can close the Return dialog while a coordinator is typing in it.**
- **Input:** Ann's day shifts of 1 to 20 December 2026 are waiting. On Review, a coordinator chooses Return for the 15th, and types a reason. Meanwhile Bo hands in the nights of 1 to 14 December.
- **Right answer:** the dialog stays, since nothing about Ann's shift has changed. It does stay with 5 shifts waiting and 3 handed in.
- **What it did:** the dialog vanished, and Ann's shift was now on page 2. A notice quoted the reason, but Return then opened empty, so it has to be entered again. Nothing wrong was saved.

### For the owner to decide
Each of these follows NOTES.md or README.md, and I saw each happen.
1. **Should a swap be able to give someone 16 hours in a row?** Bo is booked for today's day shift and Ann for the evening. At 14:59 a coordinator swaps them, with no warning. Bo, who has been on since 07:00, now has the evening too. The seat that's given up doesn't count against rest, even when it's nearly over.
2. **Should a booking still count in the outlook once its claim has been returned?** Di's night was handed in from her booking, and returned with "Wasn't there". Her institute keeps its 15 booked points until a coordinator cancels the booking, but it's no longer due, so Review doesn't list it. As Di has no account, no screen links to the returned shift either.
3. **Should coordinators be told of a no-show?** Ann cancels her booking once it's due, and it leaves both Schedule and Review. Only her own list of bookings still has it.
4. **Should one researcher be able to hold hundreds of seats?** One took 491 in a day, within the daily limit. Disabling the account leaves them all booked, and counted in the outlook.
5. **Should names that only look alike be refused?** "Ann" and "Ann" with a Cyrillic A were both added to the roster, where each counts toward the share.

## 9 January 2027, at e8a3c4a
A second look, where the first didn't go. Two small bugs, both in how a screen is drawn. I found no wrong figure, lost record or leak. The program hasn't changed since the review above, so its bugs and questions stand.

### What I tried
- **Upgrades and damage:** data from before rates had first days (8f51628) opened with the same credit, roster and accounts, and the old release then refused it and did it no harm. A log that's cut short, altered or missing, and a second server on one folder, each stopped the start. A history stayed in order when the clock went back.
- **Accounts:** joining by code, a sign-out in another tab, someone else signing in over an open form, a changed ADMIN_EMAIL, and two admins who demote each other at once, 60 times. One admin was always left.
- **Forms, in Chromium:** dates such as 31 June and the year 26, a name that's typed but not picked, odd and similar names in the pickers, and a post that's retired while its form is open.
- **Review, in Chromium:** double clicks and taps, a held Enter, ticks that meet a search, a row that moves just before a press, and accepting 8,736 shifts at once.
- **Layout:** 13 screens at three widths, with long names and notes, and Schedule at many more.
- **Not tried:** backing up and restoring. `stet release` passed in a copy of the project, but `stet deploy docker`, which makes the backup program, stopped for lack of `stet-service-files` in this toolchain.

### Bugs
**1. Schedule is barely readable on an upright tablet, or a phone that's turned sideways.**
- **Input:** load the sample, and open this month's Schedule in Chromium at 820 × 1180 or 844 × 390.
- **Right answer:** each name is readable and beside its post, as it is at 768 and 1,024 pixels wide. This is the screen where people see who is on, and book.
- **What it did:** all 88 names were broken inside their words, as in "Ingri / d / Solb / erg". Each Book button had one letter to a line, and reached up beside the seat above. The nights' names and buttons were off the right edge until the table was scrolled. Every name was broken at each width that I tried from 769 to 900, and a third or more at 932 and 960.

**2. On a desktop, the rota cuts posts' names short, so two posts can look the same.**
- **Input:** add the posts "Trap operator (positrons)" and "Trap operator (antiprotons)". Ann hands in the second for the day of 1 January 2027, and Bo the first for the day of the 2nd. Open Months for January, 1,920 pixels wide.
- **Right answer:** "Who served" says which post each of them served, and which one each Hand in button is for. Schedule shows long names in full, and so does the rota on a phone.
- **What it did:** both posts read "Trap operator …" on every shift, with no hint on hover, so Ann and Bo seem to have served the same post. Names are cut after about 14 characters, at 1,280 pixels too. The form that Hand in opens has the right post.

### For the owner to decide
I saw each of these happen. Ann is at Bern, Bo at Oslo and Cy at Pisa, all since 2020.
1. **Should Review question shifts that nobody could have served?** In three requests, Bo handed in Leader for every day, evening and night of 1 to 14 October 2026, which is 336 hours without a break. Review marked none of the 42, and accepting them gave Oslo 490 points. NOTES.md says that rest doesn't limit what's handed in.
2. **Should a change to a finished year's shares come with a warning?** After that, the shares for 2026 were 164, 163 and 163. A coordinator changed Ann's first day to 1 January 2027, and the form gave no warning, since no credit moved. Bern left the standings for 2026, and Oslo and Pisa now owe 245 each. NOTES.md says that no month is ever closed.
3. **Should a new post take shifts from before it was added?** A post that was added today, worth 100 points, was handed in and accepted for 1 March 2020, which changed that year's standings. The rota also counts its seats in past months as not handed in. NOTES.md says that a first rate reaches back to 1980.
4. **Should a correction keep the note?** Ann hands in a night with "Left at 03:00, Bo did the rest", and then corrects only its post. The form opens with an empty note, so Review now shows the shift with none, and a coordinator can accept it without seeing that. The note is still in the shift's history.
