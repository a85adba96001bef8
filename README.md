# Raising the Minimum Version

A planner for retiring old releases of a banking app. For any minimum release, it divides customers into those who are unaffected, those who can update, and those who would be stranded because no allowed release runs on their phone. Android and iOS are planned separately.

- **Developers** list releases with the oldest phone system that each supports, and propose minimums.
- **Analysts** type or paste dated counts of customers, by release and phone system.
- **The service manager** sets a limit on stranded customers, sees the highest minimum within it, and approves one, for today or up to 365 days ahead. She can move a raise, call it off, or put off all of a platform's raises by up to 90 days.
- **The schedule** checks each raise as its day begins. It starts one that's within the limit on counts up to 30 days old, and otherwise holds it for a manager.
- **Everyone** can try any minimum, see who it affects and how that's changing, follow the raises, and read each platform's history and the team's.

It records the decision. Making the banking app enforce the minimum is a separate job. NOTES.md has the rules.

## Starting it

    ADMIN_EMAIL=you@example.com ADMIN_PASSWORD='a long password' stet run --watch

Sign in at http://127.0.0.1:8081, and invite the team from People. `stet run` prints each invitation's link in place of mailing it. The server also starts with no settings, but nobody can sign in until it has an admin.

An admin can't approve anything or change their own role. One admin can still add a manager, even a second address of their own with a look-alike name, but never unseen: it's in the team history, which everyone can read. Any admin can demote or disable another.

    stet prove               # proves the claims
    stet test --scripts      # needs Node 22.15 or later, Python 3.9 or later, and Chromium
    stet accept              # records the saved types, after they change

## Known limits
- Calling off goes by the release and its day. So it also ends a raise that was scheduled afresh for that day, or moved and moved back.
- A few names that can't be seen are accepted, such as U+2800 alone, and so is another's name with a zero-width space.
- A paste's row numbers leave out empty lines.

## What the checks on a paste can't catch
A paste's first row that isn't empty is headings if it has no digit, or if its only digits are in a third cell that also has letters, as in "Active users (30 days)". Any other row that can't be used refuses the whole paste. So does a phone system whose first number is over 99, or a 5.1 that may be a listed 5.10 that has lost its zero.

Headings are ignored, so the analyst still has to look in the grid for:
- A first row that reads as headings by that rule, such as "Unknown", "Unknown", "about 100".
- Systems and customers that are swapped, if every count is 99 or less.
- Releases and systems that are swapped, if each system's number is a listed release too.
- A 5.10 that became 5.1, if another row still has a bare 5.10, if 5.10 isn't listed yet, or if the "v" was added afterwards.
- A 5.1 that a spreadsheet has padded to 5.10, or a phone system that has lost a zero, such as 15.10.
- Missing rows, wrong figures, the other platform's counts, or Android's API levels in place of its versions.

Before saving new or corrected counts, the page compares them with the counts in use. It asks if the total has moved by over a fifth, or if the oldest phone system that has customers is a later one. With no counts in use it doesn't ask, so a first set by API level is saved unquestioned. So is the next, once a set by API level is in use.

## What's proved
An *approval* is a manager's choice of a minimum, for today or for a later day. One for a later day is a *raise*, which waits until its day, and then starts or is held. The *counts in use* are the set with the latest date that hasn't been replaced or withdrawn.

The three groups (src/groups.stet):
- Every counted customer is in exactly one group.
- A customer is stranded just when their release is below the minimum, and every listed release from the minimum up needs a newer phone system than theirs.
- The highest minimum within the limit is a listed release that's within it, and no higher one is.
- Lowering the minimum strands nobody new.

The figures on the plan and the overview (src/plan_claims.stet):
- A plan goes by its own platform's releases, limit, minimum and counts in use.
- Once there are counts, every listed release is a possible minimum. Its three groups, the oldest phone that can update, and how far it's over the limit are right, and so is the highest minimum.
- "Customers counted" is the sum of the three groups.
- "Where each customer falls" has every figure of the counts, in the right group. Each point of the trend is right for its date's counts, by today's releases.
- The warning about today's minimum is given just when it strands more than the limit.
- Once there's a limit, a higher minimum can be approved for today just when it's shown as within it.

Approving (src/approvals.stet and src/raises.stet):
- Approving, moving a raise and putting off all are refused if the manager is out of date. That's when the counts in use, the releases and the systems that they need, the limit or the open proposals aren't the ones that she saw. It's also when any counts have arrived, or the minimum or a raise has changed, even if that was undone.
- All three also need counts and a limit.
- Beyond that, an approval for today is accepted just when the release is listed, isn't the minimum already, and is within the limit or below the minimum.
- One for a later day is accepted just when all of these hold, and it leaves the minimum as it is:
  - The release is listed and above the minimum.
  - The day is 1 to 365 days ahead, and isn't the one that this raise already has.
  - The day is after those of the lower raises that wait, and before those of the higher ones.
  - It's within the limit, or it's a raise that's being moved later.
- Putting off all is accepted just when the platform has a raise, each new day is 1 to 365 days ahead, and each higher raise has the later day. Being over the limit doesn't stop it.
- It puts off all of that platform's raises by the same number of days, in her name, or none of them. It never changes a minimum or the other platform's raises.
- Lowering the minimum ends all of that platform's raises.
- A manager can call off a raise just when it's waiting or held for the day that she saw, and it's then gone.
- The minimum, the day, the limit and the counts are saved as they were sent.
- The page gets a yes before it sends an approval or puts off the raises (site/src/app.stet). That its question describes what's sent is only tested.

Entering counts (site/src/app.stet):
- The page sends no new or corrected counts unless those same figures have passed its check before saving. What that check compares, when it asks and that it takes no for an answer are only tested.

Every change that the server can make (src/rules.stet), which is checked again as it's saved:
- Only a service manager approves a minimum, schedules, moves or calls off a raise, or sets the limit. Only developers change releases or make proposals, and only analysts change counts.
- No approval is saved if counts have arrived since the manager looked.
- The minimum is never raised to one that strands more than the limit, by the counts in use at that moment. New counts, an edited or removed release, or a lower limit can put it over afterwards.
- The minimum changes only by a manager's approval for today, or by a waiting raise whose day has begun. A raise that's held or was called off never starts by itself.
- No raise starts by itself over the limit, or on counts that are over 30 days old on its day. A raise is held only for one of those reasons or for having no counts, and never before its day.
- An approval, a start and a hold are each saved with the true counts, groups, limit and approver.
- Each change of the minimum is in the history with those figures, the former minimum and when it was approved. The history has no change of the minimum that wasn't made.
- Every other change to a plan adds to that platform's history. What those entries say is only tested, even for a raise that's scheduled, moved or held.
- Saved counts and both kinds of history are never rewritten. Each entry has the account that acted, or none for the schedule, and the team's entries have the true time.
- No account is given a name that another has. Two names can still look the same.
- No release or counts are saved with a phone system of 100 or more, or with a date after the bank's day.

The saved data (src/invariants.stet). A build won't start on another build's data if one of these is false:
- A date has one set of counts that stands. That set names only listed releases, and every set's total is the sum of its figures.
- The minimum is a listed release, and each waiting or held raise is to a listed release above it.
- Of two raises that wait, the higher has the later day.

### Where the proofs stop
- They take Stet's store, its sign-in and its page runtime on trust, and say nothing of a call that panics.
- They take the page's word for what the manager has seen, and the machine's clock for the day.
- They cover the figures that the server sends and receives, and not how the page draws them or reads what's typed or pasted.
- "Accepted" means that the action's own checks pass. That it's then saved is only tested, and it's refused for a moment while a raise that's due awaits its check.
- Apart from the rules for the saved data, they cover only what this build saves. An earlier build's history, dates and phone systems are used as they are.
- The code and the claims share how they compare versions and names, count days, work out the bank's day and look up a role. A slip in one of those would be in both.

## What's only checked as it runs
- Only an admin can set someone else's name, except that the server numbers repeated ones as it starts.
- An admin's change that sets a role, or adds, renames or removes an account, adds to the team history.
- No user changes the time zone.
- Nobody changes a plan between the start of a raise's day and its check. That's why a late check gives the answer that it would have given on time.

## What's only tested
- Everything else on the page: that it remembers what the manager has seen (src/overtaken_approvals.tests) however she came to the plan (src/going_back.tests), draws the figures that it's sent, and keeps unfinished counts with their date.
- That each raise is checked at all: at the bank's midnight, in order after missed days, and before a request that arrives just then (src/due_raises.tests).
- That a higher minimum leaves the raises above it alone, that each raise that ends gets its own entry, and that scheduling, putting off and starting close proposals.
- That putting off takes only 1 to 90 days, gives each raise its own entry, soonest first, and names the right raise in a refusal (src/putting_off.tests).
- The old and new days that she's shown before putting off, and the marks on waiting and held minimums (src/putting_off_screens.tests).
- The list of raises, with the counts that each needs and why one was held, and what a manager is told that an approval will end (src/raise_screens.tests). What a raise strands now is its release's proved choice.
- That a release or a proposal is saved as it was typed, and that a change to one platform leaves the other alone.
- What the screens of releases, counts and history are sent, including the figures that a correction starts from. Likewise the plan's proposals, and who it says approved the minimum.
- Reading and comparing versions, reading numbers, the order of each list, which twelve dates the trend has, and which minimum the planner opens on.
- That a valid change other than an approval is accepted, and that the checks on saving let every valid change through. src/model.tests compares the server with a plain model, on generated steps across both platforms, as days pass.
- The wording of the history, and that an entry other than a change of the minimum says the right thing.
- Which names count as the same or as blank, and that repeated names from an earlier build are all numbered (src/earlier_data.tests).
- That disabling and enabling are in the team history, and that each entry there says the right thing.
- Working out the bank's day from TIME_ZONE, the date that forms offer, and the 30-day warning.
- The checks on a paste, when the analyst is asked before saving (src/entering_counts.tests), what a stopped manager is told, and which releases may be proposed.
- That a visitor sees nothing, and that only admins see email addresses. package.stet also keeps the plan's modules from looking up a member. No table is private, since the whole team may read the whole plan.
- People acting at once, lost replies, crashes and restarts, and a plan of 200 releases on 25 phone systems, on the server and in the analyst's form. The form is also tried in Chromium with 5,000 figures over 126 systems (src/large_counts.tests). The server is also tried with 199 raises, and with putting off 198.
- That every possible minimum can be found, and that the analyst's total and Save are in view at 1280 by 800 (src/layout.tests).

## Finding your way
- src/ is the server. Start with groups.stet, state.stet, rules.stet and invariants.stet. access.stet says who may do what, and approvals.stet has the approval. raises.stet has what a manager does to a raise, and due_raises.stet what happens on its day.
- site/src/ is the page, which starts in app.stet. share/ is for both.
- The page uses Stet's look, data tables, dialogs, menus, toasts and icons. It leaves out two parts that might have fitted. The data table's `grid` edits a record's fixed fields, and the grid of counts has a column for each phone system, so that's a data table of inputs. A very large one has short pages, with the table's `Pagination` alone, since its `Footer` offers pages too long to save. The `tabs` widget switches panels within a screen, and a platform's sections are addresses, so they're links.

## Putting it online
Stet's pages are experimental.

For a hosting service, run `stet release --verify --target x86_64-linux-gnu` and then `stet deploy docker`, which adds a Dockerfile and out/backup. Ship everything in out/, and give it these settings. `stet doc DEPLOY BACKUPS` has the rest.
- HOST=0.0.0.0 serves other machines, and PORT is 8080 by default. HOSTS lists the names that people call it by, separated by commas, such as notes.example.com or a router's nas.lan or nas.fritz.box. The server refuses any other, apart from an address or a local name such as localhost.
- STET_BEHIND_PROXY=https says that a proxy in front of it handles TLS. With no proxy, as on a local network, set it to `none`. Passwords and cookies then travel unencrypted.
- DATA is the folder that it saves in, which has to be on a disk that lasts. After the first start, set DATA_THERE=1, so that it won't start empty if that disk is missing. Back it up with `out/backup --from FOLDER --to NEW_FOLDER`, and never with cp.
- ADMIN_EMAIL and ADMIN_PASSWORD add an admin. Use an address that's yours, since its mail can reset the password. If no admin can sign in, a new address adds another.
- TIME_ZONE is the bank's, such as Europe/London, and decides when each day begins, and so when a raise starts. Unset, it's UTC. An unknown zone stops the server from starting. The zones' rules are built in, so a country's change of clocks takes a new build.
- SMTP is the mail relay's HOST:PORT, and SMTP_LOGIN is user:password@HOST if it needs a login. MAIL_FROM is the sender's address, and SITE_URL is where a mail's links lead.
