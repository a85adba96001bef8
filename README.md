# Raising the Minimum Version

A planner for retiring old releases of a banking app. For any minimum release, it divides customers into those who are unaffected, those who can update, and those who would be stranded because no allowed release runs on their phone. Android and iOS are planned separately.

- **Developers** list releases with the oldest phone system that each supports, and propose minimums.
- **Analysts** type or paste dated counts of customers, by release and phone system.
- **The service manager** sets a limit on stranded customers, sees the highest minimum within it, and approves one, for today or up to 365 days ahead. She can move a raise, call it off, or put off all of a platform's raises by up to 90 days.
- **The schedule** checks each raise as its day begins. It starts one that's within the limit on counts up to 30 days old, and otherwise holds it for a manager.
- **Everyone** can try any minimum, see who it affects and how that's changing, follow the raises, and read each platform's history and the team's.

It records the decision. Making the banking app enforce the minimum is a separate job. NOTES.md has the rules.

## Starting it

    ADMIN_EMAIL=you@example.com ADMIN_PASSWORD='a long password' stet run --watch

Sign in at http://127.0.0.1:8081, and invite the team from People. `stet run` prints each invitation's link in place of mailing it. The server also starts with no settings, but nobody can sign in until it has an admin.

An admin can't approve anything or change their own role. One admin can still add a manager, even a second address of their own with a look-alike name, but never unseen: it's in the team history, which everyone can read. Any admin can demote or disable another.

    stet prove               # proves the claims
    stet test --scripts      # needs Node 22.15 or later, Python 3.9 or later, and Chromium
    stet accept              # records the saved types, after they change

## What the checks on a paste can't catch
A paste is refused if a phone system's first number is over 99, or if its 5.1 may be a listed 5.10 that has lost its zero. Headings are ignored, so the analyst still has to look in the grid for:
- Systems and customers that are swapped, if every count is 99 or less.
- Releases and systems that are swapped, if each system's number is a listed release too.
- A 5.10 that became 5.1, if another row still has a bare 5.10, if 5.10 isn't listed yet, or if the "v" was added afterwards.
- A 5.1 that a spreadsheet has padded to 5.10, or a phone system that has lost a zero, such as 15.10.
- Missing rows, wrong figures, or the other platform's counts. The page only asks if the total has moved by over a fifth.

## What's proved
For any releases and counts (src/groups.stet):
- Every counted customer is in exactly one group.
- A customer is stranded just when their release is below the minimum, and no release from the minimum up supports their phone.
- The highest minimum within the limit is a listed release that's within it, and no higher one is.
- Lowering the minimum strands nobody new.

For what the planner and the overview are sent (src/plan_claims.stet):
- A plan goes by its own platform's releases, limit and minimum, and by the set of counts that stands with the latest date (src/state.stet).
- Once there are counts, every listed release is a choice. Its three groups, the oldest phone that can update, and how far it's over the limit are right, and so is the highest minimum.
- "Customers counted" is the sum of the three groups, for every choice.
- The map has a square for each line of the counts, in the right group. Each point of the trend is right for a set of counts that stands.
- The warning about today's minimum is given just when it strands more than the limit.
- Once there's a limit, a higher minimum that's shown as within it can be approved, and one that's shown as over it can't.

For an approval (src/approvals.stet and src/raises.stet):
- It's refused unless the manager sends it, and the counts, releases, limit, minimum, latest approval, schedule and open proposals are still those that her screen says it showed. Each change of the minimum takes the next number, and each change to the raises is counted (src/rules.stet), so one that was undone still stops hers.
- Given that, one for today is accepted just when there are counts and a limit, and the release is listed, isn't the minimum already, and is within the limit or below the minimum.
- One for a later day is accepted just when there are counts and a limit, the release is listed and above the minimum, the day is within 365 days, isn't the one that it already has and is in order with the raises that wait, and it's within the limit or is being put off. The minimum stays as it is.
- Lowering the minimum leaves that platform no raises. Calling off is accepted just when a manager names a raise and its day, and the raise is then gone.
- Putting off all is accepted just when the platform has a raise, counts and a limit, each new day is 1 to 365 days ahead, and each higher raise has the later day. Being over the limit doesn't stop it.
- Then every one of that platform's raises waits for the day that many days after its own, in her name. If it's refused, none changes. It never changes a minimum or the other platform's raises, and leaves no raise to start today.
- What's saved is the minimum and the day that she asked for. Counts and limits are saved as they were sent too, and each new set of counts is an arrival that stops an approval.
- The page never sends an approval, or puts off the raises, without asking first (site/src/app.stet).

For every change that the server can make (src/rules.stet), and checked again as each is saved:
- Only the service manager approves a minimum, schedules, moves or calls off a raise, or sets the limit. Only developers change releases or make proposals, and only analysts change counts.
- A manager's approval, for any day, is saved only if no counts have arrived since the ones that the manager's screen says it showed.
- The minimum is never raised to one that strands more customers than the limit.
- Apart from a manager's approval for today, the minimum changes only to a raise that's still waiting, once its day has begun. So a raise that's held or was called off never starts by itself.
- No raise starts by itself over the limit, or on counts that are over 30 days old on its day. One is held only once its day has begun, and only if it fails one of those or no counts stand.
- An approval, a start and a hold are each saved with the true counts, groups, limit and approver. Each change of the minimum has the true former minimum and time of approval, and is in the history just as it was saved. The history has none that wasn't made.
- Every other change to a plan gets an entry in that platform's history.
- Saved figures and the history are never rewritten, and an entry in the history has the account that made it, or none if the server did.
- No account is given a name that another has.
- The team history is never rewritten, and each entry has the account that acted and the true time.
- No release or counts are saved with a phone system of 100 or more, or with a date after the bank's day.
- Counts that stand name only listed releases, a date has one set that stands, a set's total is the sum of its lines, and the minimum is a listed release (src/invariants.stet). A waiting or held raise is to a listed release above the minimum, and of two that wait, the higher has the later day. A build also checks these on the rows that another build saved, and won't start if one is false.

### Where the proofs stop
- They take Stet's store, its sign-in and its page runtime on trust, and say nothing of a call that panics.
- The claims about a reply end where the query returns it, before it's sent and drawn.
- The rules about approvals and the history cover this build's changes. Entries that an earlier build saved aren't checked again.
- They take the page's word for what the manager has seen, and the machine's clock for the day.
- The rules about names, dates and phone systems cover what this build saves. An earlier build's dates and systems are used as they are.
- The code and the claims compare versions and names in the same way, count days and work out the bank's day in the same way, and look up a role's rank in the same table.

## What's only checked as it runs
- Only an admin can set someone else's name, except that the server numbers repeated ones as it starts.
- An admin's change that sets a role, or adds, renames or removes an account, adds to the team history.
- No user changes the time zone.
- Nobody changes a plan between the start of a raise's day and its check. That's why a late check gives the answer that it would have given on time.

## What's only tested
- Everything else on the page: that it remembers what the manager has seen (src/overtaken_approvals.tests), draws the figures that it's sent, and keeps unfinished counts with their date.
- That each raise is checked at all: at the bank's midnight, in order after missed days, and before a request that arrives just then (src/schedule.tests).
- That a higher minimum leaves the raises above it alone, that each raise that ends gets its own entry, and that scheduling, putting off and starting close proposals.
- That putting off takes only 1 to 90 days, gives each raise its own entry, soonest first, and names the right raise in a refusal (src/putting_off.tests).
- The old and new days that she's shown before putting off, and the marks on waiting and held minimums (src/putting_off_screens.tests).
- The list of raises, with the counts that each needs and why one was held, and what a manager is told that an approval will end (src/raise_screens.tests). What a raise strands now is its release's proved choice.
- That a release or a proposal is saved as it was typed, and that a change to one platform leaves the other alone.
- What the screens of releases, counts and history are sent, including the figures that a correction starts from.
- Reading and comparing versions, reading numbers, the order of each list, which twelve dates the trend has, and which minimum the planner opens on.
- That a valid change other than an approval is accepted, and that the checks on saving let every valid change through. src/model.tests compares the server with a plain model, on generated steps across both platforms, as days pass.
- The wording of the history, and that an entry other than an approval says the right thing.
- Which names count as the same or as blank, and that repeated names from an earlier build are all numbered (src/earlier_data.tests).
- That disabling and enabling are in the team history, and that each entry there says the right thing.
- Working out the bank's day from TIME_ZONE, the date that forms offer, and the 30-day warning.
- The checks on a paste, what a stopped manager is told, and which releases may be proposed.
- That a visitor sees nothing, and that only admins see email addresses. package.stet also keeps the plan's modules from looking up a member. No table is private, since the whole team may read the whole plan.
- People acting at once, lost replies, crashes and restarts, and a plan of 200 releases with 5,000 figures in each set of counts, on the server and in the analyst's form. The server is also tried with 199 raises, and with putting off 198.
- That every possible minimum can be found, and that the analyst's total and Save are in view at 1280 by 800 (src/layout.tests).

## Finding your way
- src/ is the server. Start with groups.stet, state.stet, rules.stet and invariants.stet. access.stet says who may do what, and approvals.stet has the approval. raises.stet has what a manager does to a raise, and schedule.stet what happens on its day.
- site/src/ is the page, which starts in app.stet. share/ is for both.
- The page uses Stet's look, data tables, dialogs, menus, toasts and icons. It leaves out two parts that might have fitted. The data table's `grid` edits a record's fixed fields, and the grid of counts has a column for each phone system, so that's a data table of inputs. The `tabs` widget switches panels within a screen, and a platform's sections are addresses, so they're links.

## Putting it online
Stet's pages are experimental.

For a hosting service, run `stet release --verify --target x86_64-linux-gnu` and then `stet deploy docker`, which adds a Dockerfile and out/backup. Ship everything in out/, and give it these settings. `stet doc DEPLOY BACKUPS` has the rest.
- HOST=0.0.0.0 serves other machines, and PORT is 8080 by default. HOSTS lists the names that people call it by, separated by commas, such as notes.example.com or a router's nas.lan or nas.fritz.box. The server refuses any other, apart from an address or a local name such as localhost.
- STET_BEHIND_PROXY=https says that a proxy in front of it handles TLS. With no proxy, as on a local network, set it to `none`. Passwords and cookies then travel unencrypted.
- DATA is the folder that it saves in, which has to be on a disk that lasts. After the first start, set DATA_THERE=1, so that it won't start empty if that disk is missing. Back it up with `out/backup --from FOLDER --to NEW_FOLDER`, and never with cp.
- ADMIN_EMAIL and ADMIN_PASSWORD add an admin. Use an address that's yours, since its mail can reset the password. If no admin can sign in, a new address adds another.
- TIME_ZONE is the bank's, such as Europe/London, and decides when each day begins, and so when a raise starts. Unset, it's UTC. An unknown zone stops the server from starting. The zones' rules are built in, so a country's change of clocks takes a new build.
- SMTP is the mail relay's HOST:PORT, and SMTP_LOGIN is user:password@HOST if it needs a login. MAIL_FROM is the sender's address, and SITE_URL is where a mail's links lead.
