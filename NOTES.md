# Notes

## Open questions
- Should a paste's first row be headings if it's "Unknown", "Unknown", "about 100", or has "1OO" there? By the rule in README.md it is, since nothing tells it from "Release", "Android", "28-day users". So it's passed over, which is the one gap in rule 21.

## Rules that must always hold
Who may do what. Each person has one role, and no role includes another's work.

| Role | May |
|-|-|
| Anyone who isn't signed in | See nothing. Nobody joins without an invitation |
| Viewer, and every role below | See all releases, counts, proposals, approvals, raises and history, including the team's |
| Developer | List, edit and remove releases. Propose a minimum, and withdraw their own proposal |
| Analyst | Enter, correct and withdraw counts |
| Service manager | Set the limit, approve a minimum, and decline a proposal. Schedule, move and call off a raise, whoever approved it. Put off all of a platform's raises |
| Admin | Invite people, give roles and disable accounts. Nobody else sees email addresses |

1. Every counted customer is in exactly one group: unaffected, can update, or stranded.
2. A customer is stranded only if their release is older than the minimum, and no listed release from the minimum up supports their phone.
3. The minimum that's shown as the highest within the limit is within it, and no higher one is.
4. Only the service manager approves a minimum or sets the limit.
5. An approval is refused if counts have arrived since the manager looked, however she came to the plan.
6. The minimum is never raised to one that strands more customers than the limit.
7. Only developers change releases, and only analysts change counts.
8. Saved figures and the history are never rewritten.
9. Every approval is in the history, with the counts, groups, limit and former minimum that were true when it was made. So is every start, with those of its day. Every other change to a plan has an entry too.
10. Counts that stand name only listed releases, a date has one set that stands, and the minimum is a listed release.
11. One platform's releases, counts, limit and minimum never affect the other's.
12. No two accounts have the same name, and every change to who holds a role is in a history that's never rewritten.
13. No release or counts are saved with a date that hasn't begun at the bank, or a phone system of 100 or more.
14. An approval is refused if another was made on that platform since the manager looked, or if a raise there was scheduled, moved, started, held or called off.
15. The minimum changes only to a release that a manager approved, never before her chosen day, and never by a raise that was called off.
16. No raise starts by itself over the limit, or on counts that are over 30 days old on its day. A held raise never starts by itself.
17. No change that's made after a day has begun affects that day's check.
18. A waiting or held raise is to a listed release above the minimum. Of two that wait, the higher has the later day.
19. Either all of a platform's raises are put off, by the same number of days, or none is.
20. Putting off never changes today's minimum.
21. Each saved figure is one that the analyst gave, and no row of counts is passed over as headings.

## Other rules
- An invitation is refused if its name is blank or invisible, or is another account's, even a disabled or invited one's. Letter case, and leading, trailing and repeated spaces, are ignored. A resent invitation may keep its name, and a withdrawn one frees it.
- Where an admin whom the settings add, or an account that's already saved, would share a name, the later account gets the first free number as the server starts, as in "Admin 2". A name is cut short if that would take it over 100 characters. A platform's history shows the new name.
- One admin is enough to invite someone or to give a role.
- The team history has each invitation with its role, withdrawn invitation, change of role, disabling, enabling and admin added by the settings, with who, whom and when. It shows names as they were then, and no addresses. It has nothing from before it was introduced.
- What's refused or changes nothing gets no entry in the team history, and nor does accepting an invitation. A resent invitation always gets one, since it's a new link, and that gives the name and role that it replaced.
- Versions are compared by number, so 5.10 is after 5.9, and 5.2 is the same as 5.2.0. A phone that's counted as "iOS 15" is taken for 15.0, so a release that needs 15.4 doesn't support it.
- A release supports its oldest phone system and every later one. A later release may support older phones than the one before it.
- A release can't be listed until the day that it comes out has begun at the bank, since nobody could update to it.
- A release can't be removed while it's the minimum, is proposed, is waiting or held, or is in counts that stand. Its version can't be edited.
- A developer may tighten or remove a release after an approval that relied on it, since the list must tell the truth. The plan warns if the minimum then strands more than the limit.
- A set of counts covers all of a platform's customers on one date. The plan uses the set with the latest date, and never adds sets together.
- "Today" is the bank's day, wherever the reader is: for the dates of releases, counts and raises, the date that forms offer, unfinished counts, and the 30-day warning. The time at which something was done is shown by the reader's own clock.
- Counts may name only listed releases, so that a mistyped version can't make customers look unaffected. They name each pair of release and system once.
- The page asks before saving new or corrected counts whose total differs by over a fifth from those in use, or whose oldest phone system that has customers is later than theirs. It names both systems, and one question has both doubts. It goes by the counts in use even for counts of an earlier date.
- A paste is refused whole if any row of it can't be used.
- Several figures that are pasted or dropped into one square are refused. It keeps what it had, and she's pointed to "Paste from a spreadsheet". One figure is taken, even with a line end or empty cells round it, or spaces between its thousands.
- A paste's columns are the release, the phone system and the customers, and its headings are ignored. README.md says which row is headings, and the digits and letters there may be of any script. A release may have a "v" or "V" before it. A row with a phone system of 100 or more is refused, with its number and the order of the columns.
- A pasted release is bare if it's just two numbers, unlike "v5.1" or "5.1.0". A bare one is refused if a listed release is the same with more trailing zeros, as 5.10 or 5.100 is for 5.1, unless the paste has that one bare too.
- A phone system of 100 or more that's already saved is still used. Its counts can be withdrawn and its release removed, but a correction or an edit has to mend it.
- Where the analyst's grid would show over 5,000 squares at once, it has shorter pages, of as many releases as fit in 2,500, and at least one. The total and Save cover every page.
- Unfinished counts are kept on the analyst's device, with the date that the form showed. On a later day the page asks whether to continue them.
- A date has one set of counts. A correction replaces the set, and the replaced one stays on record. It doesn't come back if the correction is withdrawn.
- The plan warns when its counts are more than 30 days old, but they can still be approved on. If the latest set is withdrawn, it goes back to the one before, however old.
- Each platform has its own limit. It covers the customers whom today's minimum already strands, if they're still in the counts.
- The manager may approve a minimum that nobody proposed. She may lower one whatever her limit is, since that strands nobody new.
- Any counts that arrive for the platform stop an approval once, even if they carry an earlier date.
- Stranding exactly as many customers as the limit is within it. Nothing can be approved until there are counts and a limit.
- The manager has "looked" at the first figures that she's shown each time she comes to the plan, and again when an approval is stopped and she's told to check them. After Back or Forward those may be the ones that she left, even if newer ones follow at once. A change that's only drawn on her open screen still stops her once, even if she has signed in again since. What she saves on that screen doesn't.
- Another approval stops hers once even if it was undone, and she's told that the minimum has changed since she looked.
- An approval is also refused if the releases, the limit or the open proposals have changed since the manager looked, or if the counts in use were withdrawn. It goes by how they stand when she approves, so a limit that was changed and changed back doesn't stop it. Nor does an edit to a release's date or note.
- A proposal has to be above the minimum, and not for a release that's waiting or held. A release has one open proposal at a time, which may be over the limit. An approval closes the proposals at or below its release, even if it's for a later day, and so does a start.
- Declining a proposal takes a reason.

### Scheduled raises
- A manager approves a raise for today, or for a day up to 365 days ahead. Lowering is always immediate. A platform's first minimum counts as a raise.
- A later day has all of an approval's checks, and the minimum stays as it is while the raise waits. It's refused if it has begun by the time that she confirms, so that what she meant to schedule never starts at once.
- Only waiting raises have to be in order, and a refusal names the one in the way. A held raise is in nobody's way, so a lower release can be scheduled beneath it.
- As its day begins, a raise starts if it's within the limit, and the counts in use are at most 30 days old on that day. Otherwise it's held, as it is if no counts stand. It makes no difference what has become of its approver's account.
- Days that the server missed are decided in order as it starts, each as on its own day. If TIME_ZONE has changed, a raise keeps its date, which begins by the new zone.
- A request that arrives as a raise is being checked waits for the check. A change that still gets ahead of it is refused, and can be sent again.
- Approving a waiting or held release for another day moves it, and for today starts it now. The manager who moves it becomes its approver, and "when approved" is then the move. Only a move to a later day, after today, may be over the limit. Its own day is refused, unless that's today.
- Calling off takes a reason, and closed proposals stay closed. It's refused if the raise has started or ended, or has been moved since she opened the dialog. New counts and a hold don't stop it.
- When the minimum rises, the waiting and held raises below it end as overtaken. Lowering it calls off all of that platform's raises. The manager is told which before she confirms.
- A start, a hold and whatever a start overtakes are credited to the schedule. What a manager's approval overtakes or calls off is credited to her.
- A minimum that the schedule started shows its approver, when she approved it, and its day.
- A raise's check goes by its own day, so the history's time for a missed one is when the server got to it, and the entry gives the day.
- "Possible minimums" marks a release that's waiting or held. A raise's card writes all of its dates in the reader's format.

### Putting off all
- A manager puts off all of a platform's waiting and held raises by 1 to 90 days, after seeing each one's old day and its new one. Each then waits for the day that many days after its own, even if it's over the limit.
- It's a move of each raise: she becomes its approver, on today's figures, and the proposals up to the highest are closed. The history has the moves soonest first.
- It's an approval, so whatever she has missed stops it once, as in rules 5 and 14. It stops other managers' approvals in turn, but not her own on that screen.
- It's refused if no counts stand, or if a new day would be today or earlier, or over 365 days ahead. If several raises are out of range, the refusal names the lowest.
- It's also refused if a held raise would then wait for a day that's no later than a lower one's, and the refusal names both.
