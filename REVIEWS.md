# Reviews
Of the bugs below, the first review's 2, 3 and 5 are still open, and the rest are fixed. The page now asks when the oldest phone system drops out of the counts, as it does when they go over to API levels. The owner has decided that "Put off all" goes on refusing a held raise that would be out of order.

## 9 January 2027, at e427550
No wrong group, wrong minimum, lost data or unauthorized change was found. One bug stops large counts from being saved, and four are small.

### What was tried
- **The built server:** a stranger, eight approvals at once, a restart, odd dates and cursors, and 600 releases with 25,000 figures, whose plan took 0.3 s.
- **The manager's screen,** with new counts arriving after a crash, while she was offline or in another tab, and after she was demoted or disabled and then restored. She was stopped each time.
- **The schedule:** days when the clocks change at midnight, in Santiago, Havana and Beirut, a leap day in Kiritimati, and putting off past the 365th day.
- **The forms:** two people editing a limit, a release or a set of counts, drafts across days and platforms, odd pastes and names, German and French numbers, a held Enter key, long lists, and large grids in Chromium.

### Bugs, worst first
**1. With many phone systems, "Save counts" freezes the page and saves nothing.**
- Input: the built server, in Chromium on the same machine. List 200 iOS releases. Paste 5,000 rows that are spread over 126 iOS versions (12.0.0 to 18.5.2), fill the grid, and press "Save counts". Or open such a set to correct it, change one figure, and save. Counts by exact iOS version can have that many.
- Right answer: it's saved in seconds. README.md gives 200 releases and 5,000 figures as a size that the form handles, and the server saves these same figures in 0.02 s.
- It did: the page froze, and then said "That wasn't saved, because the server can't be reached. Please try again." The server was up, and logged no save. Pressing Save again failed in the same way.

| Releases × systems | Figures | Pasted as new counts | One figure corrected |
|-|-|-|-|
| 200 × 25 | 5,000 | saved in 5 s | saved in 8 s |
| 200 × 60 | 4,000 | saved in 11 s | saved in 29 s |
| 200 × 80 | 5,000 | not tried | frozen for 50 s, **not saved** |
| 200 × 100 | 5,000 | saved in 27 s | not tried |
| 200 × 126 | 5,000 | frozen for 38 s, **not saved** | frozen for 265 s, **not saved** |

**2. A manager can call off a raise that she never saw.**
- Input: 5.0 waits for 15 March. Mia opens "Call off" and types her reason. Noor calls that raise off, and later schedules 5.0 for 15 March afresh. Mia presses "Call off raise". Or else Noor moves it to 20 March and back.
- Right answer: it's refused. NOTES.md says so if the raise has ended, or has been moved since she opened the dialog.
- It did: in both cases it called off Noor's raise, with no warning.

**3. A name that can't be seen is accepted.**
- Input: an admin invites a manager whose whole name is U+2800, the blank Braille pattern. That manager approves 5.0.
- Right answer: the invitation is refused, as NOTES.md says of a name that's blank or invisible.
- It did: the team history says "Admin invited   as a service manager", and the plan says "Approved by   on Mar 1, 2027". A name of just U+0001 is accepted too.

**4. A paste is refused if a heading has a digit in it.**
- Input: the tab-separated headings `Release`, `Android` and `Active users (30 days)`, and then the row `4.0`, `8`, `100`. `Customers, 1 March 2027` as the third heading does the same.
- Right answer: the grid has 100 on 4.0 with Android 8. NOTES.md and README.md both say that headings are ignored.
- It did: "Row 1 isn't a release, an Android version and a number."

**5. A paste's refusal names the wrong row after empty lines.**
- Input: the five lines `4.0,8,100`, an empty one, `5.0,9,3`, an empty one, and `6.0,1200,3`.
- Right answer: it names row 5, which is where the analyst sees it in the box and in her file.
- It did: "Row 3 has Android 1200", though the third line is a good one.

### For the owner to decide
Each was tried, and README.md or NOTES.md allows it or is silent. Unless it says otherwise, the plan is that of the ticket's cases: 1,000 customers and a limit of 300.
- **Should a name that looks just like another be refused?** "mia" with a zero-width space after it is accepted beside "mia". What that account schedules shows as "Approved by mia", and the only sign is a second "invited mia" in the team history.
- **Should the page ask when a phone system drops out of the counts?** A paste that left out the 100 customers on Android 8 was saved with no question, since the total moved by only a tenth. 5.0 then showed 0 stranded in place of 100.
- **Should a paste have to spell its releases with a "v"?** If 5.10 isn't listed yet, one that a spreadsheet shortened is saved as 5.1. If it is, a 5.1 that was padded is saved as 5.10, and its customers then look unaffected by a minimum between the two.
- **Should old counts stop an approval for today?** With only counts from 2020 standing, 7.0 became the minimum. A scheduled raise would have been held on them.
- **Should lowering the minimum need counts?** Once the only set is withdrawn, lowering is refused, so a bad minimum can't be undone until an analyst enters more. A raise's "Move" button is still offered then, and does nothing.
- **Should a developer be told when an edit strands more than the limit?** With 6.0 as the minimum, making it need Android 12 took the stranded from 300 to 600. The edit is accepted, and only the plan and the manager's overview warn of it.
- **Does "iOS 15" in the counts mean 15.0?** It's taken so, and all 100 such customers were shown as stranded by a release that needs 15.4.
- **Should a raise trust the machine's clock?** With the clock two weeks fast, the raise for 15 March started, and it stayed once the clock was put back to 2 March.
- **The open question in NOTES.md is easy to reach.** With 6.0 held on 5 March and 5.0 waiting for 15 March, "Put off all" is refused until one of them is moved or called off.

## 9 January 2027, a second review, at b7d0636
This looked where the review above didn't. That review's bugs are still open, since no code has changed. Three more were found, and the first lets a manager approve after counts that she missed. Unless it says otherwise, the plan is that of the ticket's cases.

### What was tried
- **The manager's screen:** Back, links within the plan, trying a minimum during an outage, a script that loads late, signing in from another tab, Back after signing out, a phone's width, and approving on 200 releases and 126 iOS versions, which took 5 s in Chromium.
- **The analyst's form:** the real keyboard and clipboard, a release that's listed as she types, typing during a slow save, a grid of two pages, and pastes with a byte order mark, millions or odd line ends.
- **Accounts:** withdrawn, replaced and disabled invitations, two admins who demote each other at once, an ADMIN_EMAIL that's already a member's, and a mail relay that's down, slow or refuses an address.
- **The saved data:** 1,100 daily sets of 3,000 figures, on which a restart took 0.3 s, a journal cut short, a second server on the same folder, and going back to an earlier copy.

### Bugs, worst first
**1. After Back on a bad connection, the manager isn't stopped by counts that arrive later.**
- Input: Mia opens the plan, with 5.0 chosen, and follows the link to History. Her connection drops, and she presses Back. The plan shows that 5.0 strands 100, with a notice that it couldn't be brought up to date. Twenty seconds later the analyst saves counts on which 5.0 strands 290. Her connection returns, and she presses "Approve this minimum" and confirms.
- Right answer: it's refused once, since counts have arrived since she looked (SPEC.md, and rule 5 in NOTES.md). NOTES.md says that a change that's only drawn on her open screen still stops her. It does if she stays on the plan through the same outage.
- It did: the screen and the question changed to 290, and the notice went. Nothing said that counts had arrived, and 5.0 became the minimum at her first try. This was the built server in Chromium.
- Scenes showed the same if the server was down and not her connection, and for rule 14 too. If Noor approves 5.0 and undoes it in that time, Mia then approves 5.0 unwarned. If Noor puts off all by 14 days, Mia's 14 days go through as well, so 15 March becomes 12 April.

**2. Two figures that are pasted into one square are saved as one large number.**
- Input: the counts in use have 2,000,100 customers. In a new grid, type 2000000 for 7.0 on Android 12. Copy two cells of a spreadsheet's column, 300 above 100, paste them into the square for 5.0 on Android 9, and save. This was the built server in Chromium.
- Right answer: the square is marked and the save is refused, as happens with 300 above 10, or with 300 beside 100. Or else each figure gets its own square. She gave 400 customers.
- It did: the square showed "300 100", unmarked, and 300,100 customers were saved. There was no question, since the total had moved by under a fifth. The plan then said that 6.0 strands 300,100.

**3. A paste is refused if an empty row of the spreadsheet is above its headings.**
- Input: a line of just two tabs, then the tab-separated headings `Release`, `Android` and `Customers`, and then the row `4.0`, `8`, `100`.
- Right answer: the grid has 100 on 4.0 with Android 8. NOTES.md says that headings are ignored, and an empty row is skipped anywhere else.
- It did: "Row 2 isn't a release, an Android version and a number."

### For the owner to decide
Each was tried, and README.md or NOTES.md allows it or is silent.
- **Should the page ask about counts that are by Android's API level?** The same 1,000 customers were pasted under the heading "API level", with 26, 28, 29 and 31 for Android 8, 9, 10 and 12. They were saved with no question, and every minimum then showed 0 stranded. 7.0 really strands 600. README.md doesn't list this among what a paste can hide.
- **Should the page ask when a correction's date takes the counts out of use?** Changing just the year, from 2027 to 2026, put the plan back on an earlier set, and 5.0 showed 0 stranded in place of 100. The saved set is marked "Earlier", but the history says only "corrected counts of 1,000 customers to 1,000", with the new date as a link.
- **Should disabling an admin end the invitations that they sent?** An admin invited a second address as an admin, and was then disabled. The link still worked, and the new account was a full admin.
- **Should restoring a backup stop the managers who had the plan open?** Mia saw counts on which 5.0 strands 100. The data went back to a copy from before those, and the analyst entered others, on which it strands 290. An approval that was sent with what Mia had seen was accepted.
