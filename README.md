# Stand-In

Stand-In is a web app for a Brazilian law firm that needs local lawyers to attend one-off court hearings. The firm's coordinators post each hearing on a board, which shows only its town, time and subject. Independent lawyers keep a private list of the companies that they can't act for, and quote for the hearings that their list allows.

When a coordinator accepts a quote, that lawyer is hired, and can read the case notes, the case's papers and a delegation of powers. If the court moves the hearing, the firm reschedules it and keeps its lawyer. Afterward the lawyer reports and sends the court's minutes. The firm pays by Pix, outside the app, and records that it has.

SPEC.md is the owner's brief, and NOTES.md has the rules in detail.

## Running it
You need Stet, and Node 22.15 or later. Run this in the project's folder. The first build takes a minute or two, and then it tells you to open http://127.0.0.1:8081.

    ADMIN_EMAIL=admin@example.com ADMIN_PASSWORD=try-stand-in stet run --watch

That password is only for trying the app on your own machine. No mail is sent there, and each one is printed in the terminal instead.

To hire your first lawyer:
1. Sign in as admin@example.com, with the password try-stand-in.
2. Under **Directory**, press **New group**. Name it Grupo Voa, enter Voa Aérea as its company, and press **Add group**.
3. Under **Hearings**, press **Post a hearing**. Enter Campinas, São Paulo, a day next week, a time and a subject. Type Voa under "Companies involved", and pick Voa Aérea. Make up a case number and a court, and press **Post hearing**.
4. Open the same address in a private window, to be the lawyer. Press **Create an account**, enter ana@example.com, the name Ana and a password, and press **Join**. Copy the code from the terminal, and press **Join** again.
5. Give Ana's details, with São Paulo as her state, and press **Save details**. Then press **I have no conflicts**. Her board has the hearing, but not its company. It would be empty if she had listed Voa Aérea.
6. Press **Quote**, enter 200, and press **Send quote**.
7. Back in the firm's window, the hearing now has her quote. Press **Accept**, and then **Hire**. Ana finds the hearing and its case notes under **My hearings**.

Whoever creates an account is a lawyer. An admin invites coordinators under People, and can demote or disable any other admin.

This runs the proofs and then the tests. It needs Chromium too, and can take twenty minutes.

    stet prove --thorough && stet test --thorough --scripts

## What's proved
A lawyer has a *conflict* with a hearing if they've listed a company from the group of any company in it. A *move* puts a company in another group. A *hiring* lasts from an accepted quote until that lawyer leaves the hearing or it's canceled, and a report doesn't end it.

These are the promises that matter most. The first three hold for every change to the data, even by code that's added later, and the others for what today's server sends.
1. **Nobody is hired against a conflict.** Nor does anyone stay hired for a coming hearing once they have a conflict with it, whether they add to their list, a company moves or the hearing is rescheduled.
2. **No account is hired for two hearings that overlap.** Turning a court's local time into a real one is only tested.
3. **A lawyer is hired at the fee that they quoted,** by the firm and before the hearing begins. A report and its fee never change, and a payment is recorded only once.
4. **Case notes reach no lawyer but the one who is engaged.** A lawyer is sent them exactly when they're hired for that hearing, haven't reported and have no conflict. The papers and their own valid delegation open and close with the notes, even by a saved link.
5. **A lawyer's board has exactly the hearings that are open, still to come and clear of their conflicts.** It's empty until they've given their details and confirmed their list.
6. **A lawyer is sent only their own conflict list,** and the firm is refused if it asks for one. That doesn't prove that the firm can't work a list out, as Limits explains.

The proofs trust the store, sign-in and roles, and that the server's clock is never set back. They say nothing of the page, or of a call that panics. When the server starts, it tests an earlier release's data for overlaps and for unknown groups and companies, but not against the other rules.

### Smaller promises
These also hold for every change to the data, and src/rules/ states them exactly.
- Only the firm changes the directory, case notes, papers or a delegation. Only the lawyer themselves changes their details or list, writes their quote, reports or changes their minutes, except that an admin can free their registration.
- No company is removed or left without a group, every move is recorded, and no record or line of history is changed.
- A quote ends for good when a list or a move gives it a conflict, or its hearing is filled, changed or canceled. Nobody who works for the firm quotes.
- Only a hearing's time changes under its lawyer, and only to one that's still to come, before they report or send minutes. A record of both times is then saved for them.
- An account keeps its OAB registration until its hearings are over. If it's then changed or freed, none of them is rescheduled for that account, and a freed one is never hired again. A change from before rescheduling was added isn't known.
- A delegation is void for good once its hiring ends. No file changes who is hired or what's owed, and a hearing that its lawyer reported not attending is never owed or paid.

These hold for today's server.
- What a lawyer's screens and file links are sent, even as a refusal, tells them nothing of notes or files that are closed to them, or of another lawyer's conflict list, quotes or details. That covers the eight queries and the link in src/privacy.stet. It doesn't cover a hearing's companies, another lawyer's agreed fee or report, the replies to saves, the updates that those create, mail or timing.
- Only the ten functions that src/main.stet lists can look inside saved notes, files or conflict lists.
- With a hearing, the firm is sent exactly the quotes whose lawyers have no conflict. A lawyer who has confirmed their list is sent every move that they haven't checked.
- Adding or removing a conflict changes just that one. A quote, an acceptance, a delegation and a rescheduling are saved only for the listing, fee or lawyer that the page says it showed, and a list is confirmed only if the page had every move.
- A file's link sends it as a PDF, JPEG or PNG, under a name that ends as that type does.

## What's checked as it runs
These aren't proved, but a change is refused if it would break one.
- Hearings and conflict lists name only the directory's companies. The proof that a new company brings no conflict rests on this.
- An OAB registration is on one account only, apart from those that it was freed from, and those are disabled.
- Only the firm sets someone else's name.

## What's only tested
- **Valid requests are accepted.** src/model.tests plays generated stories on the server and on a plain model, and compares them after each step. Races, lost replies, crashes and old screens have tests too.
- **Each route refuses those who may not use it.** src/access.tests tries them all but accepting a quote, which src/hiring.tests does.
- **Secrets stay out of the other replies.** src/access.tests plays each scene twice, changing one secret, and compares what every route sends. It does that for notes and files, a hearing's companies, a rival's standing quote, and a conflict as the firm sees it. Limits lists the leaks that remain, such as the count of rivals in an update's id once quotes are closed.
- **Lawyers are told what happens.** That covers their own hearings, their updates, the prompt about new companies, and all mail, also when the relay is slow, down or refusing.
- **A lawyer who is disabled or joins the firm** loses their quotes and coming hearings, and no hearing is rescheduled for them.
- **A company isn't listed twice.** The proofs take two entries for two companies.
- **Files keep to their limits, and come back byte for byte.** That covers their type, size, name and number, and when they can be added or removed. test/largest_files.mjs sends the built server 50 MB at once, and then restarts it.
- **Lists and figures are right.** That covers their order, counts and totals of fees, the history, and the two-year limit on a hearing's date. A long conflict list doesn't slow screening down.
- **The page does as NOTES.md says.** It sends what it showed, finds a company however its name is typed, drops none that's typed or picked, and asks before a conflict takes a lawyer off a hearing. No screen logs a panic as it's loaded, though a hearing that has begun is only tried by `stet test --browser src/first_screens.tests`.

## Limits
A conflict can be missed.
- **Abbreviations and other spellings aren't caught.** "Banco Águia S.A." and "Banco Águia S/A" are one name, but "Bco. Águia" and "Banco Águia" are two more, and could be in other groups. A search for one doesn't find the other. A pair that was saved before punctuation was ignored stays, and should be moved into one group.
- **A lawyer can be hired for a company that was added since they last confirmed.** They're prompted to check their list, but their board stays open, and nothing shows the firm that the list is out of date.
- **Two renames can take a name to another group, with no prompt.** Lawyers are shown moves and not renames, so a company in another group can be given the name that a blocked one had.
- **"Keep mine" drops a company that a colleague has just added to a hearing.** When two coordinators change one at once, the second isn't shown what the first added, and the history doesn't name it.

A secret can be worked out.
- **Probing a conflict list is visible, and not impossible.** A coordinator can move a company into a hearing's group, and see whose quote ends or who steps down. But every lawyer is shown the move, and one whose quote it ends is told. A conflict also ends all of a lawyer's quotes and hearings for a group at the same instant, which withdrawing doesn't.
- **Rescheduling can hint at a late conflict.** A lawyer who has gained one since the old start is taken off. The firm reads that they stepped down, but at the very instant of the rescheduling.
- **A lawyer can work out a hearing's group,** by adding a company to their list and watching which hearings leave the board. Nothing limits how often a list changes.
- **The id of a lawyer's update can count their rivals' quotes.** It's in the server's reply, and not on the screen.
- **A downloaded copy can't be taken back.** Removing a file, or ending a lawyer's access, only ends its link. A removed file also stays in earlier backups, and its name in the history.
- **Whoever runs the server, its log and its mail is trusted.** Its files aren't encrypted, the log shows who added a conflict, and whoever reads the mail relay can reset a lawyer's password.

Someone may not be asked or told.
- **The question before a conflict goes by the lawyer's screen.** If they were hired too lately for it to know, the conflict is listed and takes them off that hearing unasked. They get the usual update and mail.
- **A mail about a hearing is given up after three days.** Until then it's tried at least every ten minutes, whatever the relay answers. After a longer outage or refusal, only the server's log says that it was lost, and a lawyer learns of a new time only from their Updates and their hearings.
- **Disabling a hired lawyer doesn't mail the hearing's poster.** The hearing goes back on the board, and only the lawyer is mailed.

Some things aren't checked, recorded or undone.
- **A mistaken rescheduling can't be undone once the old start has passed.** A new time has to be still to come, and the lawyer can't report until then.
- **Nothing records which Pix key a fee was paid to.** A lawyer can change theirs at any time, even while a coordinator is marking the fee paid.
- **Files aren't scanned, or stripped of a photo's location.** They're kept and sent exactly as they came, since many are signed. A type is told by the first bytes alone, and nothing checks a signature or whose name is in a delegation.

## The code
src/ is the server, site/src/ has the screens, and share/ has what both use. Start with src/state.stet for the data, src/rows/ for its saved types, and src/rules/ for the rules that every change has to keep. src/screening.stet finds conflicts and overlaps, and src/access.stet and src/privacy.stet say who sees what. AGENTS.md has what to know before changing any of it.

The page uses Stet's look, data_table, combobox, dialog, menus, tabs and toasts, and the file button, drop zone and progress of uploads. It leaves out that package's queue, which sends one file at a time, since files that are sent together are saved together. It leaves out tree_view, since the directory has only two levels, and cards show every company of a group without a click. The board is a list of days and not a table, since lawyers read it as a diary.

## Putting it online
Stet's pages are experimental, and `stet doc KNOWN.pages` lists their known bugs.

For a hosting service, run `stet release --verify --target x86_64-linux-gnu` and then `stet deploy docker`, which adds a Dockerfile and out/backup. Ship everything in out/, and give it these settings. `stet doc DEPLOY BACKUPS` has the rest.
- HOST=0.0.0.0 serves other machines, and PORT is 8080 by default. HOSTS lists the names that people call it by, separated by commas, such as hearings.example.com or a router's nas.lan or nas.fritz.box. The server refuses any other, apart from an address or a local name such as localhost.
- STET_BEHIND_PROXY=https says that a proxy in front of it handles TLS. With no proxy, as on a local network, set it to `none`. Passwords and cookies then travel unencrypted. A proxy has to let through a request of 51 MB, for five files at once.
- DATA is the folder that it saves in, which has to be on a disk that lasts. After the first start, set DATA_THERE=1, so that it won't start empty if that disk is missing. Back it up with `out/backup --from FOLDER --to NEW_FOLDER`, and never with cp. The hearings' files are in that folder and in its backup, and have no quota, so watch the disk.
- ADMIN_EMAIL and ADMIN_PASSWORD add an admin. Use an address that's yours, since its mail can reset the password. If no admin can sign in, a new address adds another.
- SMTP is the mail relay's HOST:PORT, and SMTP_LOGIN is user:password@HOST if it needs a login. MAIL_FROM is the sender's address, and SITE_URL is where a mail's links lead.
