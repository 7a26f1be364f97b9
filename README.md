# Stand-In

A law firm's board for one-off court hearings in Brazil. Coordinators post hearings, and independent lawyers quote for those that their private conflict lists allow. Accepting a quote opens the case notes to that lawyer, who reports afterward and is then marked as paid. NOTES.md has the rules, and the open questions.

    ADMIN_EMAIL=you@example.com ADMIN_PASSWORD=… stet run --watch    # http://127.0.0.1:8081, and it prints its mail
    stet prove --thorough && stet test --thorough --scripts          # needs Node 22.15 or later

Sign in as that admin, add some groups under Directory, and post a hearing. Whoever creates an account is a lawyer. Invite coordinators under People. Any admin can demote or disable another.

## What's proved
For every mutation, including any that's added later:
- No lawyer's account is hired for two hearings that overlap. Turning a court's local time into a real one is only tested.
- Nobody is hired who has listed a company in the same group as one that the hearing involves.
- Only the firm hires: for a hearing that has no lawyer and hasn't begun, at the fee that the lawyer quoted. Its place, time, subject and companies don't change while they have it.
- Only the firm changes the directory or the case notes. Only a lawyer changes their own details or conflict list, or writes their own quote.
- A lawyer's report and fee stay as they are once the report is in, and a payment is recorded once. No company or line of history is removed.

For the functions that decide:
- A quote can be accepted exactly when its hearing is open and still to come, and its lawyer has no conflict and is free. That it's then saved is only tested.
- The board's test lets a hearing through exactly when it's open and still to come, and the lawyer has given their details, confirmed their list and has no conflict. That the board lists all of those is only tested.
- A lawyer is handed a hearing's notes exactly when they're hired for it, haven't reported and have no conflict. The compiler checks that only four functions can look inside saved notes or conflict lists. What the queries do with their answers is only tested.

## What's only tested
- Every change is checked, as it's saved, for leaving a lawyer on a coming hearing against a new conflict, or a company without a group. Those two rules aren't proved.
- No route tells a lawyer about notes that aren't theirs, a hearing's companies or a rival's quote, or lets the firm tell a conflict from a withdrawal. src/access.tests plays each scene twice and compares the replies. NOTES.md says what can still be inferred.
- Races, lost replies, crashes, old screens, mail, and everything on the page.

Whoever runs the server can read its files, which aren't encrypted.

## The code
Start with src/state.stet and src/rules.stet for the data and its rules, src/screening.stet for conflicts and overlaps, and src/access.stet for who sees what. src/rows/ has the saved types, site/src/ the screens, and share/ what both sides use. Run `stet accept` after changing a saved type.

The page uses Stet's look, data_table, combobox, dialog, menus, tabs and toasts. It leaves out tree_view, since the directory has only two levels, and cards show every company of a group without a click. The board is a list of days and not a table, since lawyers read it as a diary.

## Putting it online
Stet's pages are experimental, and `stet doc KNOWN.pages` lists their known bugs.

For a hosting service, run `stet release --verify --target x86_64-linux-gnu` and then `stet deploy docker`, which adds a Dockerfile and out/backup. Ship everything in out/, and give it these settings. `stet doc DEPLOY BACKUPS` has the rest.
- HOST=0.0.0.0 serves other machines, and PORT is 8080 by default. HOSTS lists the names that people call it by, separated by commas, such as hearings.example.com or a router's nas.lan or nas.fritz.box. The server refuses any other, apart from an address or a local name such as localhost.
- STET_BEHIND_PROXY=https says that a proxy in front of it handles TLS. With no proxy, as on a local network, set it to `none`. Passwords and cookies then travel unencrypted.
- DATA is the folder that it saves in, which has to be on a disk that lasts. After the first start, set DATA_THERE=1, so that it won't start empty if that disk is missing. Back it up with `out/backup --from FOLDER --to NEW_FOLDER`, and never with cp.
- ADMIN_EMAIL and ADMIN_PASSWORD add an admin. Use an address that's yours, since its mail can reset the password. If no admin can sign in, a new address adds another.
- SMTP is the mail relay's HOST:PORT, and SMTP_LOGIN is user:password@HOST if it needs a login. MAIL_FROM is the sender's address, and SITE_URL is where a mail's links lead.
