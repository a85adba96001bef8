# Raising the Minimum Version

This web app helps a bank to retire old releases of its mobile app. For any minimum release, it divides customers into three groups. Some are unaffected, some can update, and the rest would be stranded, because no allowed release runs on their phone.

Developers list releases and propose minimums. Analysts enter dated counts of customers. The service manager sets a limit on stranded customers, and approves a minimum within it. Android and iOS are planned separately. The planner only records the decision, so making the bank's app enforce it is a separate job.

## A first approval
1. **Start the server.** It saves in the folder data/, and prints its mail in place of sending it.

       ADMIN_EMAIL=admin@example.com ADMIN_PASSWORD='a long password' stet run

2. **Invite the team.** Open http://127.0.0.1:8080, and sign in with that address and password. Under People, invite these three.

   | Their name | Their email | Their role |
   |-|-|-|
   | Dev | dev@example.com | Developer |
   | Ana | ana@example.com | Analyst |
   | Mia | mia@example.com | Service manager |

   The server prints a link for each. To become that person, open their link, set a password such as `a long password`, press "Sign in with it", and sign in.

3. **List the releases,** as Dev. Go to Android and then Releases, and use "Add a release" for each of these. Leave the date as it is.

   | Release | Oldest Android version it supports |
   |-|-|
   | 4.0 | 8 |
   | 5.0 | 9 |
   | 6.0 | 10 |
   | 7.0 | 11 |

4. **Paste the counts,** as Ana. Go to Android and then Counts, and press "Enter counts" and "Paste from a spreadsheet". Paste these rows, and press "Fill the grid" and "Save counts".

   ```
   Release,Android,Customers
   4.0,8,100
   4.0,9,200
   5.0,10,300
   7.0,12,400
   ```

5. **Set a limit,** as Mia. Go to Android, press "Set the limit", enter 300, and press "Save limit".

6. **Read the three groups.** The plan now shows "If the minimum were 6.0", since that's the highest within the limit. It has 400 customers unaffected, 300 who can update and 300 stranded. Pick 7.0 under "Possible minimums" to see that it would strand 600, and then pick 6.0 again.

7. **Approve it.** Press "Approve this minimum" and then "Approve 6.0". The page says "6.0 is now the Android minimum.", and History has the figures.

Mia could instead have chosen a later day under "Takes effect on". That makes a *raise*, which waits for its day, and then either starts or is held for a manager. Until it starts, she can move it, call it off, or put off all of that platform's raises by 1 to 90 days. NOTES.md has the rules in full.

## Known limits
- Calling off goes by the release and its day. So it also ends a raise that was scheduled afresh for that day, or moved and moved back.
- A few names that can't be seen are accepted, such as U+2800 alone, and so is another's name with a zero-width space.
- One admin can add a manager, even a second address of their own, though everyone sees that in the team history. Any admin can demote or disable another.
- A paste's row numbers leave out empty lines.
- A paste's columns have to be the release, the phone system and the customers, whatever its headings say. So check the grid before saving. These can get through:
  - A first row such as "Unknown", "Unknown", "about 100" is taken for headings.
  - Columns can be swapped, if their numbers fit each other's place.
  - A spreadsheet can turn 5.10 into 5.1 or the reverse, in a release or a phone system. Only some shortened releases are caught.
  - Rows can be missing, wrong, from the other platform, or by Android's API level. The page only asks if the total or the oldest phone system is unlike the counts in use, so it never questions a first set.

## What's proved
`stet prove` proves these for every input. The *counts in use* are the set with the latest date that hasn't been replaced or withdrawn.

**The figures** (src/groups.stet and src/plan_claims.stet)
- Every counted customer is in exactly one group. They're stranded just when their release is below the minimum, and every listed release from the minimum up needs a newer phone system than theirs. Lowering the minimum strands nobody new.
- A plan goes by its own platform's releases, limit, minimum and counts in use. Once there are counts, each release's three groups are right, and so are the highest minimum within the limit, the group of each figure, and each point of the trend.
- The plan warns just when today's minimum strands more than the limit.

**The manager's decisions** (src/approvals.stet and src/raises/)
- Approving, scheduling, moving and putting off all need counts and a limit. The server refuses them if counts have arrived since she looked, or if she has missed another of the changes in rule 3 of NOTES.md.
- Beyond that, an approval for today is accepted just when the release is listed, isn't the minimum already, and is within the limit or below the minimum. Lowering the minimum ends all of that platform's raises.
- One for a later day is accepted just when the release is listed and above the minimum, and the day is a new one for it, 1 to 365 days ahead, and in order with the waiting raises. It also has to be within the limit, unless it's being moved later.
- Putting off all is accepted just when there's a raise, each new day is 1 to 365 days ahead, and each higher raise has the later day, whatever the limit. It moves all of that platform's raises by the same number of days, or none, and changes no minimum.
- A manager can call off a raise just when that release is waiting or held for the day that she saw.
- The page gets a yes before it sends an approval or puts off the raises. It sends no counts unless those same figures have been through its check before saving (site/src/app.stet). The minimum, the day, the limit and the counts are saved as they were sent.

**Every change that the server can make** (src/rules.stet)
- Only a manager approves a minimum, schedules, moves or calls off a raise, or sets the limit. Only developers change releases or make proposals, and only analysts change counts.
- The minimum changes only by a manager's approval for today, or by a waiting raise whose day has begun. It's never raised to one that strands more than the limit at that moment, though later changes can put it over.
- No raise starts by itself over the limit, or on counts that are over 30 days old. One is held only for those reasons or for having no counts, and never before its day.
- Each change of the minimum is in the history with its true figures, and every other change to a plan adds an entry. Saved counts and both histories are never rewritten.
- No account is given another's name. No release or counts are saved with a phone system of 100 or more, or a date after the bank's day.
- A date has one set of counts that stands, which names only listed releases. The minimum is a listed release, and each raise is to a listed release above it. Of two raises that wait, the higher has the later day.

**Where the proofs stop**
- They trust Stet's store, sign-in and page runtime, the machine's clock, and the page's word for what the manager has seen. They say nothing of a call that panics.
- They cover what the server sends and receives, and not how the page draws it or reads what's typed.
- "Accepted" means that the action's own checks pass. That it's then saved is only tested.
- An earlier build's history, dates and phone systems are used as they are.
- The code and the claims share how they compare versions and names, count days, work out the bank's day and look up a role. A slip there would be in both.

Four more rules are only checked as each change is saved. Only an admin sets someone else's name, apart from the numbering of repeats. An admin's change to a role or a name adds to the team history. No user changes the time zone. Nobody changes a plan between the start of a raise's day and its check.

## What's only tested
The rest is only tested, by `stet test --scripts`, which needs Node 22.15 or later, Python 3.9 or later, and Chromium. That includes:
- The page remembers what the manager has seen, however she came to the plan, and its question describes what it sends.
- The page draws the right figures, reads a paste correctly, asks the analyst when it should and takes no for an answer, and keeps unfinished counts.
- Each raise is checked at the bank's midnight, and in order after missed days.
- The lists of releases, counts, proposals and raises are right, and so is the wording of each entry in the histories.
- A visitor sees nothing, and only admins see email addresses.
- The server agrees with a plain model on generated steps (src/model.tests), and copes with people acting at once, lost replies and crashes.
- The server and the analyst's form handle 200 releases and 5,000 figures.
- The example above works as it's written (src/first_approval.tests).

## Finding your way
The server is in src/, the page is in site/src/, and share/ is for both. Start with groups.stet, state.stet and rules.stet, and then site/src/looking.stet for what stops a manager. raises.stet has what she does to a raise, and due_raises.stet what happens on its day. AGENTS.md says what to keep in step.

The page leaves out two of Stet's parts. The data table's `grid` edits fixed fields, and the counts need a column for each phone system. A very large grid also does without that table's `Footer`, which offers pages too long to save. The `tabs` widget switches panels, and a platform's sections are addresses.

## Putting it online
Stet's pages are experimental. Run `stet release --verify --target x86_64-linux-gnu` and then `stet deploy docker`. Ship everything in out/, and give it these settings. `stet doc DEPLOY BACKUPS` has the rest.
- HOST=0.0.0.0 serves other machines, and PORT is 8080 by default. HOSTS lists the names that people call it by, separated by commas, and it refuses any other but an address or a local name.
- STET_BEHIND_PROXY=https says that a proxy handles TLS. With no proxy, set it to `none`, and passwords and cookies travel unencrypted.
- DATA is the folder that it saves in, on a disk that lasts. After the first start, set DATA_THERE=1, so that it won't start empty if that disk is missing. Back it up with `out/backup --from FOLDER --to NEW_FOLDER`, and never with cp.
- ADMIN_EMAIL and ADMIN_PASSWORD add an admin, without whom nobody can sign in. Use an address that's yours, since its mail can reset the password. If no admin can sign in, a new address adds another.
- TIME_ZONE is the bank's, such as Europe/London, and decides when each day begins. It's UTC by default, and an unknown zone stops the server from starting. A country's change of clocks takes a new build.
- SMTP is the mail relay's HOST:PORT, and SMTP_LOGIN is user:password@HOST if it needs a login. MAIL_FROM is the sender's address, and SITE_URL is where a mail's links lead.
