# Raising the Minimum Version

A planner for retiring old releases of a banking app. For any minimum release, it divides customers into those who are unaffected, those who can update, and those who would be stranded because no allowed release runs on their phone. Android and iOS are planned separately.

- **Developers** list releases with the oldest phone system that each supports, and propose minimums.
- **Analysts** type or paste dated counts of customers, by release and phone system.
- **The service manager** sets a limit on stranded customers, sees the highest minimum within it, and approves one.
- **Everyone** can try any minimum, see who it affects and how that's changing, and read the history.

It records the decision. Making the banking app enforce the minimum is a separate job. NOTES.md has the rules, and the questions that the brief left open.

## Starting it

    ADMIN_EMAIL=you@example.com ADMIN_PASSWORD='a long password' stet run --watch

Sign in at http://127.0.0.1:8081, and invite the team from People. `stet run` prints each invitation's link in place of mailing it. The server also starts with no settings, but nobody can sign in until it has an admin.

An admin can't approve anything or change their own role. But they give out the roles, so could invite a second address of their own as a manager, and any admin can demote or disable another.

    stet prove               # proves the claims
    stet test --scripts      # needs Node 22.15 or later, Python 3.9 or later, and Chromium
    stet accept              # records the saved types, after they change

## What's proved
For any releases and counts (src/groups.stet):
- Every counted customer is in exactly one group.
- A customer is stranded just when their release is below the minimum, and no release from the minimum up supports their phone.
- The highest minimum within the limit is a listed release that's within it, and no higher one is.
- Lowering the minimum strands nobody new.

For every change that the server can make (src/rules.stet), and checked again as each is saved:
- Only the service manager approves a minimum or sets the limit. Only developers change releases or make proposals, and only analysts change counts.
- An approval is saved only if no counts have arrived since the ones that the manager's screen says it showed.
- The minimum is never raised to one that strands more customers than the limit.
- Saved figures and the history are never rewritten, and an entry in the history names whoever made it.

It's also proved that, of a list of counts, the set that's picked still stands and has the latest date. The proofs take Stet's store and its sign-in on trust.

## What's only tested
- Everything on the page, including that it reports truly what the manager was shown.
- Reading versions and numbers from text, fetching the right platform's rows, and carrying the proved figures to the screen.
- That a valid approval goes through, that one is refused after any other change to the plan, and that each change gets an entry in the history.
- That a visitor sees nothing, and that only admins see email addresses. No table is private, since the whole team may read the whole plan.
- People acting at once, lost replies, crashes and restarts, and a plan of 200 releases with 5,000 figures in each set of counts.

## Finding your way
- src/ is the server. Start with groups.stet, state.stet and rules.stet. access.stet says who may do what, and approvals.stet has the approval.
- site/src/ is the page, which starts in app.stet. share/ is for both.
- The page uses Stet's look, data tables, dialogs, menus, toasts and icons. It leaves out two parts that might have fitted. The data table's `grid` edits a record's fixed fields, and the grid of counts has a column for each phone system, so that's a data table of inputs. The `tabs` widget switches panels within a screen, and a platform's sections are addresses, so they're links.

## Putting it online
Stet's pages are experimental.

For a hosting service, run `stet release --verify --target x86_64-linux-gnu` and then `stet deploy docker`, which adds a Dockerfile and out/backup. Ship everything in out/, and give it these settings. `stet doc DEPLOY BACKUPS` has the rest.
- HOST=0.0.0.0 serves other machines, and PORT is 8080 by default. HOSTS lists the names that people call it by, separated by commas, such as notes.example.com or a router's nas.lan or nas.fritz.box. The server refuses any other, apart from an address or a local name such as localhost.
- STET_BEHIND_PROXY=https says that a proxy in front of it handles TLS. With no proxy, as on a local network, set it to `none`. Passwords and cookies then travel unencrypted.
- DATA is the folder that it saves in, which has to be on a disk that lasts. After the first start, set DATA_THERE=1, so that it won't start empty if that disk is missing. Back it up with `out/backup --from FOLDER --to NEW_FOLDER`, and never with cp.
- ADMIN_EMAIL and ADMIN_PASSWORD add an admin. Use an address that's yours, since its mail can reset the password. If no admin can sign in, a new address adds another.
- SMTP is the mail relay's HOST:PORT, and SMTP_LOGIN is user:password@HOST if it needs a login. MAIL_FROM is the sender's address, and SITE_URL is where a mail's links lead.
