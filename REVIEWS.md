# Reviews

## 9 January 2027, at e427550
No wrong group, wrong minimum, lost data or unauthorized change was found. One bug stops large counts from being saved, and four are small.

### What was tried
- **The built server:** a stranger, eight approvals at once, a restart, odd dates and cursors, and 600 releases with 25,000 figures, whose plan took 0.3 s.
- **The manager's screen,** with new counts arriving after a crash, while she was offline or in another tab, and after she was demoted or disabled and then restored. She was stopped each time.
- **The schedule:** days when the clocks change at midnight, in Santiago, Havana and Beirut, a leap day in Kiritimati, and putting off past the 365th day.
- **The forms:** two people editing a limit, a release or a set of counts, drafts across days and platforms, odd pastes and names, German and French numbers, a held Enter key, long lists, and large grids in Chromium.

### Bugs, worst first
**1. With many phone systems, "Save counts" freezes the page and saves nothing.**
- Input: the built server, in Chromium on the same machine. List 200 iOS releases. Paste 5,000 rows that are spread over 126 iOS versions (12.0.0 to 18.5.2), fill the grid, and press "Save counts". Or open such a set to correct it, change one figure, and save. Counts by exact iOS version can have that many.
- Right answer: it's saved in seconds. README.md gives 200 releases and 5,000 figures as a size that the form handles, and the server saves these same figures in 0.02 s.
- It did: the page froze, and then said "That wasn't saved, because the server can't be reached. Please try again." The server was up, and logged no save. Pressing Save again failed in the same way.

| Releases × systems | Figures | Pasted as new counts | One figure corrected |
|-|-|-|-|
| 200 × 25 | 5,000 | saved in 5 s | saved in 8 s |
| 200 × 60 | 4,000 | saved in 11 s | saved in 29 s |
| 200 × 80 | 5,000 | not tried | frozen for 50 s, **not saved** |
| 200 × 100 | 5,000 | saved in 27 s | not tried |
| 200 × 126 | 5,000 | frozen for 38 s, **not saved** | frozen for 265 s, **not saved** |

**2. A manager can call off a raise that she never saw.**
- Input: 5.0 waits for 15 March. Mia opens "Call off" and types her reason. Noor calls that raise off, and later schedules 5.0 for 15 March afresh. Mia presses "Call off raise". Or else Noor moves it to 20 March and back.
- Right answer: it's refused. NOTES.md says so if the raise has ended, or has been moved since she opened the dialog.
- It did: in both cases it called off Noor's raise, with no warning.

**3. A name that can't be seen is accepted.**
- Input: an admin invites a manager whose whole name is U+2800, the blank Braille pattern. That manager approves 5.0.
- Right answer: the invitation is refused, as NOTES.md says of a name that's blank or invisible.
- It did: the team history says "Admin invited   as a service manager", and the plan says "Approved by   on Mar 1, 2027". A name of just U+0001 is accepted too.

**4. A paste is refused if a heading has a digit in it.**
- Input: the tab-separated headings `Release`, `Android` and `Active users (30 days)`, and then the row `4.0`, `8`, `100`. `Customers, 1 March 2027` as the third heading does the same.
- Right answer: the grid has 100 on 4.0 with Android 8. NOTES.md and README.md both say that headings are ignored.
- It did: "Row 1 isn't a release, an Android version and a number."

**5. A paste's refusal names the wrong row after empty lines.**
- Input: the five lines `4.0,8,100`, an empty one, `5.0,9,3`, an empty one, and `6.0,1200,3`.
- Right answer: it names row 5, which is where the analyst sees it in the box and in her file.
- It did: "Row 3 has Android 1200", though the third line is a good one.

### For the owner to decide
Each was tried, and README.md or NOTES.md allows it or is silent. Unless it says otherwise, the plan is that of the ticket's cases: 1,000 customers and a limit of 300.
- **Should a name that looks just like another be refused?** "mia" with a zero-width space after it is accepted beside "mia". What that account schedules shows as "Approved by mia", and the only sign is a second "invited mia" in the team history.
- **Should the page ask when a phone system drops out of the counts?** A paste that left out the 100 customers on Android 8 was saved with no question, since the total moved by only a tenth. 5.0 then showed 0 stranded in place of 100.
- **Should a paste have to spell its releases with a "v"?** If 5.10 isn't listed yet, one that a spreadsheet shortened is saved as 5.1. If it is, a 5.1 that was padded is saved as 5.10, and its customers then look unaffected by a minimum between the two.
- **Should old counts stop an approval for today?** With only counts from 2020 standing, 7.0 became the minimum. A scheduled raise would have been held on them.
- **Should lowering the minimum need counts?** Once the only set is withdrawn, lowering is refused, so a bad minimum can't be undone until an analyst enters more. A raise's "Move" button is still offered then, and does nothing.
- **Should a developer be told when an edit strands more than the limit?** With 6.0 as the minimum, making it need Android 12 took the stranded from 300 to 600. The edit is accepted, and only the plan and the manager's overview warn of it.
- **Does "iOS 15" in the counts mean 15.0?** It's taken so, and all 100 such customers were shown as stranded by a release that needs 15.4.
- **Should a raise trust the machine's clock?** With the clock two weeks fast, the raise for 15 March started, and it stayed once the clock was put back to 2 March.
- **The open question in NOTES.md is easy to reach.** With 6.0 held on 5 March and 5.0 waiting for 15 March, "Put off all" is refused until one of them is moved or called off.
