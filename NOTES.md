# Notes

## Rules that must always hold
Each person has one role, and may do only that role's work.

| Role | May |
|-|-|
| Anyone who isn't signed in | See nothing. Nobody joins without an invitation |
| Viewer, and every role below | See all releases, counts, proposals, approvals, raises and history, including the team's |
| Developer | List, edit and remove releases. Propose a minimum, and withdraw their own proposal |
| Analyst | Enter, correct and withdraw counts |
| Service manager | Set the limit, approve a minimum, and decline a proposal. Schedule, move and call off a raise, whoever approved it. Put off all of a platform's raises |
| Admin | Invite people, give roles and disable accounts, but not change their own. Nobody else sees email addresses |

1. Every counted customer is in exactly one group. They're stranded only if their release is older than the minimum, and no listed release from the minimum up supports their phone.
2. The minimum that's shown as the highest within the limit is within it, and no higher one is.
3. Approving, scheduling, moving and putting off all are refused if the manager has missed a change to that platform's plan since she looked, however she came to it. She's stopped once, and told. A change is any of these:
   - Counts have arrived, whatever their date, another approval was made, or a raise was scheduled, moved, started, held or called off. These count even if they were undone.
   - The counts in use, the limit, the open proposals, or the releases and the systems that they need, aren't the ones that she saw.
4. The minimum is never raised to one that strands more customers than the limit.
5. The minimum changes only to a release that a manager approved, and never before her chosen day. Putting off never changes it.
6. No raise starts by itself if it's held or was called off, if it's over the limit, or on counts that are over 30 days old on its day. No change that's made after that day has begun affects the check.
7. The minimum is a listed release, and each waiting or held raise is to a listed release above it. Of two that wait, the higher has the later day.
8. Either all of a platform's raises are put off, by the same number of days, or none is.
9. Every change to a plan, or to who holds a role, is in a history. An approval's entry has the counts, groups, limit and former minimum that were true when it was made, and a start's has those of its day.
10. Saved figures and both histories are never rewritten.
11. Counts that stand name only listed releases, and a date has one set that stands.
12. No release or counts are saved with a date that hasn't begun at the bank, or a phone system of 100 or more.
13. Each saved figure is one that the analyst gave, and no row of counts is passed over as headings. That goes by the rule for headings, below.
14. One platform's releases, counts, limit and minimum never affect the other's.
15. No two accounts have the same name, as names are compared below.

## Other rules

### People
- Names are compared without regard to letter case, or to leading, trailing and repeated spaces. A zero-width space makes a different name, though it looks the same.
- An invitation is refused if its name is another account's, even a disabled or invited one's. A resent invitation may keep its name, and a withdrawn one frees it.
- It's also refused if its name has only spaces and characters of no width. A few other names that can't be seen are accepted, such as U+2800 alone.
- Where an admin whom the settings add, or an account that's already saved, would share a name, the later account gets the first free number as the server starts, as in "Admin 2". A name is cut short if that would take it over 100 characters. A platform's history shows the new name.
- The team history has each invitation with its role, withdrawn invitation, change of role, disabling, enabling and admin added by the settings, with who, whom and when. It shows names as they were then. It has nothing from before it was introduced.
- What's refused or changes nothing gets no entry there, and nor does accepting an invitation. A resent invitation always gets one, which gives the name and role that it replaced.

### Releases and dates
- Versions are compared by number, so 5.10 is after 5.9, and 5.2 is the same as 5.2.0. A phone that's counted as "iOS 15" is taken for 15.0, so a release that needs 15.4 doesn't support it.
- A release supports its oldest phone system and every later one. A later release may support older phones than the one before it.
- A release can't be removed while it's the minimum, is proposed, is waiting or held, or is in counts that stand. Its version can't be edited. A developer may still tighten or remove one that an approval relied on, since the list must tell the truth.
- "Today" is the bank's day, wherever the reader is. The time at which something was done is shown by the reader's own clock, and a raise's card writes its dates in the reader's format.
- A phone system of 100 or more that's already saved is still used. Its counts can be withdrawn and its release removed, but a correction or an edit has to mend it.

### Counts
- A set of counts covers all of a platform's customers on one date, and names each pair of release and system once. Sets are never added together.
- A correction replaces a set. The replaced one stays on record, and doesn't come back if the correction is withdrawn.
- The plan warns when its counts are over 30 days old, but they can still be approved on. If the latest set is withdrawn, it goes back to the one before, however old.
- The page asks before saving new or corrected counts whose total differs by over a fifth from the counts in use, or whose oldest phone system that has customers is later than theirs. One question has both doubts, and names both systems. It goes by the counts in use even for counts of an earlier date.
- Unfinished counts are kept on the analyst's device, with the date that the form showed. On a later day the page asks whether to continue them.
- Several figures that are pasted or dropped into one square are refused. It keeps what it had, and she's pointed to "Paste from a spreadsheet". One figure is taken, even with a line end or empty cells round it, or spaces between its thousands.
- Where the analyst's grid would show over 5,000 squares at once, it has shorter pages, of as many releases as fit in 2,500, and at least one. The total and Save cover every page.

### Pasting
- The rule for headings: a paste's first row that isn't empty is headings if it has no digit, or if its only digits are in a third cell that also has letters, as in "Active users (30 days)". The digits and letters may be of any script. So a first row of "Unknown", "Unknown", "about 100" is headings.
- Any other row that can't be used refuses the whole paste. For a phone system of 100 or more, the refusal gives the row's number and the order of the columns.
- A release may have a "v" or "V" before it. One that's just two numbers is bare, unlike "v5.1" or "5.1.0". A bare one is refused if a listed release is the same with more trailing zeros, as 5.10 or 5.100 is for 5.1, unless the paste has that one bare too.

### Proposing and approving
- Stranding exactly as many customers as the limit is within it. The limit covers those whom today's minimum already strands, if they're still in the counts.
- For rule 3, the manager has "looked" at the first figures that she's shown each time she comes to the plan, and again when she's stopped. After Back or Forward those may be the ones that she left, even if newer ones follow at once. A change that's only drawn on her open screen is one that she has missed, even if she has signed in again since. What she saves on that screen isn't.
- A proposal has to be above the minimum, and not for a release that's waiting or held. A release has one open proposal at a time, which may be over the limit. Declining one takes a reason.
- The manager may approve a minimum that nobody proposed. An approval, a move or a start closes the proposals at or below its release, even if it's for a later day.

### Raises
- Lowering is always immediate, and a platform's first minimum counts as a raise. A later day is refused if it has begun by the time that she confirms.
- Only waiting raises have to be in order, and a refusal names the one in the way. So a lower release can be scheduled beneath a held one.
- Approving a waiting or held release for another day moves it, and for today starts it now. The manager who moves it becomes its approver, on today's figures, and "when approved" is then the move.
- A raise's check takes no account of what has become of its approver. Days that the server missed are decided in order as it starts, each as on its own day. The history's time for one is when the server got to it, and the entry gives the day.
- If TIME_ZONE has changed, a raise keeps its date, which begins by the new zone.
- A request that arrives as a raise is being checked waits for the check. A change that still gets ahead of it is refused, and can be sent again.
- Calling off takes a reason, and goes by the release and its day. It's refused unless that release is waiting or held for the day that she saw, and rule 3 doesn't apply. So it also ends a raise that was scheduled afresh for that day, or moved and moved back. Closed proposals stay closed.
- When the minimum rises, the waiting and held raises below it end as overtaken, and lowering it calls off all of that platform's raises. The manager is told which before she confirms. The history credits her, or the schedule for a start, a hold and whatever a start overtakes.
- A minimum that the schedule started shows its approver, when she approved it, and its day. "Possible minimums" marks a release that's waiting or held.
- "Put off all" moves each waiting or held raise on from its own day, once she has seen the old days and the new. The history has the moves soonest first.
- If it would take several raises out of range, its refusal names the lowest. If a held raise would then wait for a day that's no later than a lower one's, its refusal names both.
