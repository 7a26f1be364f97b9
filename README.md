# Stand-In

A law firm's board for one-off court hearings in Brazil. Coordinators post hearings, and independent lawyers quote for those that their private conflict lists allow. Accepting a quote opens the case notes, the case's papers and a delegation of powers to that lawyer, who reports afterward, sends the court's minutes and is marked as paid. If the court moves a hearing, the firm reschedules it and keeps its lawyer. NOTES.md has the rules.

    ADMIN_EMAIL=you@example.com ADMIN_PASSWORD=… stet run --watch    # http://127.0.0.1:8081, and it prints its mail
    stet prove --thorough && stet test --thorough --scripts          # needs Node 22.15 or later, and Chromium

Sign in as that admin, add some groups under Directory, and post a hearing. Whoever creates an account is a lawyer. Invite coordinators under People. Any admin can demote or disable another.

## What's proved
A lawyer has a *conflict* with a hearing if they've listed a company from the group of any company in it. A *move* puts a company in another group. A *hiring* lasts from an accepted quote until that lawyer leaves the hearing or it's canceled, and a report doesn't end it.

### For every change to the data, even by code that's added later
Conflicts:
- Nobody is hired for a hearing that they have a conflict with.
- Nobody stays hired for a coming hearing once they have a conflict with it, whether they add to their list, a company moves or the hearing is rescheduled.
- A quote ends for good when its lawyer's list or a move gives it a conflict. One that an earlier release had only hidden doesn't come back either.
- Every move is recorded, with both groups and the time, and the record never changes.
- Every company is in a group, and no company is ever removed.

Overlaps:
- No account is hired for two hearings that overlap.
- A hearing's real time is worked out again whenever its listing changes, and lasts the minutes that are listed. Turning the court's local time into a real one is only tested.
- An account keeps its OAB registration until its hearings are over. If it then changes it, none of those hearings is rescheduled for that account. A change that was made before rescheduling was added isn't known.
- Only an admin frees a registration, for good, and only once the account's hearings are over. That account is never hired again or kept on for a new time, so whoever takes the registration can't overlap its hearings.

Hiring and rescheduling:
- Only the firm hires, and only for a hearing that has no lawyer and hasn't begun, at the fee that the lawyer quoted.
- Nobody who works for the firm quotes. A hearing's quotes end when it's filled or canceled, or its listing or companies change.
- A hearing's place, subject, companies and fee don't change while it has a lawyer, and only the firm changes its time.
- A lawyer is kept on for a new time only if that's still to come, and there's no report and no minutes from this hiring.
- Whenever a hired hearing's time changes, a record of both times is saved for its lawyer. Showing that in their updates and the history, and mailing it, are only tested.

Fees:
- A report and its fee never change, and a payment is recorded once.
- A hearing that its lawyer reported not attending is never owed or paid. Adding up the fees is only tested.

Who changes what:
- Only the firm changes the directory, case notes, papers or a delegation.
- Only the lawyer themselves changes their details or conflict list, writes their quote or reports on their hearing. The one exception is an admin's freeing of their registration.
- A delegation is saved only for the lawyer who is hired now, and none changes after the report. Once that hiring ends it's void for good, even if they're hired again.
- Only a hearing's present lawyer changes minutes, and only those from their present hiring.
- Changing a file never changes who is hired or what's owed.
- No line of history is changed or removed.

### What today's server sends
- A lawyer's board has exactly the hearings that are open, still to come and clear of their conflicts, each with its own listing. It's empty until they've given their details and confirmed their list. Its order is only tested.
- A lawyer is sent a hearing's notes exactly when they're hired for it, haven't reported and have no conflict. The notes are that hearing's.
- The lists of its papers and of their own valid delegation come with the notes, and never without. Of the minutes, they're sent just those from their present hiring. A link finds a lawyer exactly these files. Each file's name, size, date and bytes are only tested.
- A file's link sends it as a PDF, JPEG or PNG, under a name that ends as that type does. That the rest of the name is the sender's, and that the reply's header carries it whole, are only tested.
- A lawyer is sent only their own conflict list, and the firm is refused if it asks for one. Once they've confirmed it, they're sent every move that they haven't checked. Each move's names and date are only tested.
- With a hearing, the firm is sent exactly the quotes whose lawyers have no conflict, each at its own fee. The counts in its list of hearings are only tested.
- What a lawyer's screens and file links are sent, even as a refusal, tells them nothing of:
  - the notes, papers or delegation of a hearing whose notes are closed to them;
  - a delegation or minutes from another hiring;
  - another lawyer's conflict list, quotes or details.

  That covers the eight queries in src/privacy.stet, and no new one until it's added there. It doesn't cover a hearing's companies, or another lawyer's agreed fee or report. Nor does it cover the replies to saves, the updates that those create, mail or timing.
- Only ten functions can look inside saved notes, files, conflict lists or the file names in the history. What each returns is proved, apart from which files a link finds for the firm. One of them tells any code whether a lawyer has a conflict, so this doesn't prove that the firm can't work a list out.

### What today's server saves
Several of these go by what a screen showed. The proofs begin with what the page sends, and it's only tested that this is what the screen showed.
- Adding a conflict saves it, removing one removes just that one, and confirming the list leaves it as it is. Of the three, only confirming counts moves as checked, and it's refused if the screen had missed one.
- A quote is saved at the lawyer's fee, and only for a hearing that's on their board, with the listing that the screen showed.
- Accepting hires the lawyer that the screen showed, at that fee, and for that listing and those companies. A quote passes the check exactly when it still stands, the hearing is open and still to come, and the lawyer has no conflict, is free then and hasn't had their registration freed.
- A delegation is saved only for the lawyer that the screen showed.
- Rescheduling is saved only if the hearing still has the lawyer, fee and listing that the screen showed, and it sets the day, start and length that were asked for. The place, subject, companies, notes and files stay as they are, and so does every other hearing.
- At the new time the lawyer stays, in the same hiring and at the same fee, unless they have a conflict, which takes them off. Saving the same time again changes nothing.

### What the proofs take on trust
They trust the store, sign-in and roles, and that the server's clock is never set back. They say nothing of the page, or of a call that panics. When the server starts, it tests an earlier release's data for overlaps and for unknown groups and companies, but not against the other rules.

## What's checked as it runs
Each change is refused if it would break one of these, which aren't proved:
- Hearings and conflict lists name only the directory's companies. The proof that a new company brings no conflict rests on this.
- An OAB registration is on one account only, apart from those that it was freed from.
- An account whose registration was freed is disabled.
- Only the firm sets someone else's name.

## What's only tested
- That valid requests are accepted. src/model.tests plays generated stories on the server and on a plain model, and compares them after each step.
- That no route, including the mutations, tells a lawyer about notes or files that aren't theirs, a hearing's companies or a rival's quote. And that a conflict with one hearing looks to the firm like a withdrawn quote or like stepping down, and that files don't show it. src/access.tests plays each scene twice and compares the replies. A lawyer can still work out a hearing's group, and the firm a lawyer's conflicts, as Limits explains.
- That each route refuses those who may not use it. The access test can't try accepting a quote as one of its lawyers, so src/hiring.tests does.
- That a lawyer who is disabled or joins the firm loses their quotes and coming hearings, and that no hearing is rescheduled for them.
- The two-year limit on a new time, and that a lawyer's last mail gives the newest time when the relay is slow, or down for a while.
- That a mail about a hearing outlasts three days of any refusal, and a restart, while other people's goes out at once. And that the one which ends a hiring names every time that it had.
- That a company isn't listed twice, and that a lawyer is prompted about new ones. The proofs take two entries for two companies.
- That no hearing is saved, and no list confirmed, while a company is typed and not picked. It's the page that refuses, since the server is never sent that text.
- That a company which a lawyer picks is listed, asked about or said to have failed, and that they're asked before it takes them off a hearing. src/asking.tests tries the mouse and the keyboard, a held Enter in Chromium, a slow line and an outage.
- That each search of the directory finds a company or a group however its name is spaced and punctuated, and what a hearing's picker says when it has none to offer.
- That a lawyer's own hearings and updates are all shown to them, and that they're told when a move ends their quote.
- A file's type and size, how many a hearing holds, when papers and minutes can be added or removed, the marks and their count, and the history, updates and mail about files.
- That files come back byte for byte, also after a restart. test/largest_files.mjs sends the built server 50 MB at once.
- That loading a screen logs no panic. test/first_screens.mjs loads every address from the built server. Hearings that have begun are only loaded by `stet test --browser src/first_screens.tests`, which the commands above don't run.
- That a long conflict list doesn't slow screening down.
- Races, lost replies, crashes, old screens, mail, and everything on the page.

## Limits
- **Probing a conflict list is visible, and not impossible.** A coordinator can move a company into a hearing's group, and see whose quote ends or who steps down. But every lawyer is shown the move, and one whose quote it ends is told. A conflict also ends all of a lawyer's quotes and hearings for a group at the same instant, which withdrawing doesn't.
- **Rescheduling can hint at a late conflict.** A lawyer who has gained one since the old start is taken off. The firm reads that they stepped down, but at the very instant of the rescheduling.
- **The question before a conflict goes by the lawyer's screen.** If they were hired too lately for it to know, the conflict is listed and takes them off that hearing unasked. They get the usual update and mail.
- **A mail about a hearing is given up after three days.** Until then it's tried at least every ten minutes, whatever the relay answers. After a longer outage or refusal, only the server's log says that it was lost, and a lawyer learns of a new time only from their Updates and their hearings.
- **The id of a lawyer's update can count their rivals' quotes.** It's in the server's reply, and not on the screen (see REVIEWS.md).
- **A lawyer can work out a hearing's group,** by adding a company to their list and watching which hearings leave the board. Nothing limits how often a list changes.
- **Abbreviations and other spellings aren't caught.** "Banco Águia S.A." and "Banco Águia S/A" are one name, but "Bco. Águia" and "Banco Águia" are two more, and could be in other groups. A search for one doesn't find the other. A pair that was saved before punctuation was ignored stays, and should be moved into one group.
- **A downloaded copy can't be taken back.** Removing a file, or ending a lawyer's access, only ends its link. A removed file also stays in earlier backups, and its name in the history.
- **Files aren't scanned, or stripped of a photo's location.** They're kept and sent exactly as they came, since many are signed. A type is told by the first bytes alone, and nothing checks a signature or whose name is in a delegation.
- **Whoever runs the server, its log and its mail is trusted.** Its files aren't encrypted, the log shows who added a conflict, and whoever reads the mail relay can reset a lawyer's password.

## The code
Start with src/state.stet and src/rules/ for the data and its rules, src/screening.stet for conflicts and overlaps, and src/access.stet and src/privacy.stet for who sees what. src/rows/ has the saved types, site/src/ the screens, and share/ what both sides use. Run `stet accept` after changing a saved type.

The page uses Stet's look, data_table, combobox, dialog, menus, tabs and toasts, and the file button, drop zone and progress of uploads. It leaves out that package's queue, which sends one file at a time, since files that are sent together are saved together. It leaves out tree_view, since the directory has only two levels, and cards show every company of a group without a click. The board is a list of days and not a table, since lawyers read it as a diary.

## Putting it online
Stet's pages are experimental, and `stet doc KNOWN.pages` lists their known bugs.

For a hosting service, run `stet release --verify --target x86_64-linux-gnu` and then `stet deploy docker`, which adds a Dockerfile and out/backup. Ship everything in out/, and give it these settings. `stet doc DEPLOY BACKUPS` has the rest.
- HOST=0.0.0.0 serves other machines, and PORT is 8080 by default. HOSTS lists the names that people call it by, separated by commas, such as hearings.example.com or a router's nas.lan or nas.fritz.box. The server refuses any other, apart from an address or a local name such as localhost.
- STET_BEHIND_PROXY=https says that a proxy in front of it handles TLS. With no proxy, as on a local network, set it to `none`. Passwords and cookies then travel unencrypted. A proxy has to let through a request of 51 MB, for five files at once.
- DATA is the folder that it saves in, which has to be on a disk that lasts. After the first start, set DATA_THERE=1, so that it won't start empty if that disk is missing. Back it up with `out/backup --from FOLDER --to NEW_FOLDER`, and never with cp. The hearings' files are in that folder and in its backup, and have no quota, so watch the disk.
- ADMIN_EMAIL and ADMIN_PASSWORD add an admin. Use an address that's yours, since its mail can reset the password. If no admin can sign in, a new address adds another.
- SMTP is the mail relay's HOST:PORT, and SMTP_LOGIN is user:password@HOST if it needs a login. MAIL_FROM is the sender's address, and SITE_URL is where a mail's links lead.
