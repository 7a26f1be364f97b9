# Reviews

## 2027-01-09, at 1e9c17a
### What I tried
- **The built server, with a real mail relay on loopback:** a stranger and lawyers rescheduling, a repeated request, eight reschedulings at once, two onto one lawyer's same hour, and a kill while mail was going out. Also requests from someone who was demoted or disabled halfway through them, odd dates and file names, a conflict just before acceptance, and the last release's data.
- **The page, in scenes:** stale forms, a reload, a report that's being typed when its hearing is rescheduled, a delegation for a lawyer who has just been replaced, fees such as "150,00" and "1.200", and a directory of 3,000 companies. Also mail outages of 71 to 96 hours, and files after eight days and a restart.
- **Size:** 20 lawyers with 500 hearings each, and 2,000 open hearings with 10,000 quotes. The figures above the firm's list took 1.5 s, a board 0.2 s, and the other calls that I timed under 0.1 s.

### Bug
**1. A full mailbox loses the mail about a new time for good, after one try.**
- **Input:** A lawyer is hired for January 19 at 09:00, and gets "You're hired". The firm reschedules the hearing to January 14 at 15:00. For the next few seconds the relay answers her address (RCPT TO) with `552 5.2.2 mailbox full`, and then it takes mail again.
- **Right answer:** The mail is tried again, and she gets "Rescheduled" with January 14. README.md says that mail is tried for three days. The ticket's case 8 has the newest time arrive once mail works again, and rule 20 says that an old time is never her last word.
- **What it did:** It logged "gave up on … in letters after 1 tries", and had sent nothing seven minutes later. Her last mail gives January 19, five days after the hearing. Her Updates is the only notice, and nothing shows the firm that the mail was lost.
- The same happened with `552` with no further code, `550 mailbox unavailable`, and `550 5.2.1` for a recipient who is getting mail too fast. After `452 4.2.2 mailbox full` the mail did arrive.

### For the owner to decide
I saw each of these. README.md, NOTES.md or the ticket names or allows them, but they could hurt someone.
1. **An outage of over three days leaves an old time as the last mail.** A hearing was moved from March 20 to March 15 while the relay was down. After 71 hours the mail came. After 73 it never did, and the last one said March 20. Rule 20 and the ticket say "never".
2. **Rescheduling the wrong hearing can't be undone once its old start has passed.** One that had begun was moved ten months on. Its lawyer's report was refused, and so was moving it back. To be paid, she needs a made-up time, which stays as the hearing's. Releasing a lawyer who attended also leaves nothing owed.
3. **Rescheduling shows the firm a late conflict.** The form says that everything carries over, and on Save the history at once says "ana stepped down", which little else could explain. She gets "You're no longer hired", and not the mail with both times. This is the first question in NOTES.md.
4. **A company that's listed under two spellings gets past a conflict.** A lawyer who had listed "Banco Águia" was hired against "Bco. Águia", in another group, and was sent the notes.
5. **Each side can work out the other's secret.** Moving a company into a hearing's group and back ended just the quote of the lawyer who had listed it, though she was shown both moves. A lawyer who added and removed one company saw which hearing involved its group, and nobody was told.
6. **A lawyer can send the firm a script as minutes.** "ata.pdf.bat", whose first line was `%PDF-1.7`, was accepted, and was served to the coordinator under that name.
7. **There are three ways to book one lawyer twice.**
   - With a misspelled town. 09:00 in "Tabatiga" and 10:00 in Manaus were both accepted, though with "Tabatinga" they clash.
   - With two accounts, registered in two states.
   - With a registration that changed hands under the last release. Ana was hired as OAB/SP 1, and gave it up after her hearing. Bia took it and was hired. After the upgrade, Ana's hearing was rescheduled to the same hour as Bia's.

## 2027-01-09, second review, at a5b508a
### What I tried
I looked where the review above didn't, and didn't repeat it.
- **The built page in Chromium, by keyboard and mouse, in São Paulo's time zone:** both company pickers, two coordinators editing one hearing or its notes, a quote while its hearing changes, odd addresses for the firm's list, and Back after signing out. Also a conflict added while offline, a report sent during a slow upload, and the screens' width on a phone.
- **The built server:** invitations across ranks, joining with an invited or accented address, and ten lawyers' mail being deferred ahead of another's. Also an upload that took 200 s, a stranger's 300 MB of refused files, the same file twice, and a stored file cut short, which is refused and logged.
- **Size:** 3,000 companies, 1,000 open hearings and 5,000 quotes. A move took 0.5 s. With 25 screens open, a board took under 0.2 s.
- **Not tried:** backups, since this copy of Stet can't make out/backup.

### Bugs
The directory has Banco Águia S.A., Voa Aérea and Lojas Sol, each in a group of its own.

**1. A company that's typed into a hearing, and not picked, is dropped without a word. A lawyer who has a conflict with it is then hired.**
- **Input:** Ana lists Banco Águia S.A. In "Post a hearing", under "Companies involved", a coordinator picks Voa Aérea, types `Banco Águia S.A.` in full, and presses Tab. Both names stay in the field. They fill in the rest, and press "Post hearing".
- **Right answer:** The hearing has both companies, or the form says that one hasn't been chosen. It says "List every one, on either side. Conflicts are checked against their groups", and the spec keeps this hearing off Ana's board.
- **What it did:** It posted the hearing with Voa Aérea alone, and gave no message. Ana quoted, was hired, and was sent the case notes. "Change" does the same: it closes as if it had saved, and the company isn't added.

**2. A conflict that a lawyer types and enters isn't saved, and her list is confirmed without it.**
- **Input:** Under Conflicts, Ana picks Lojas Sol. She then types `Banco Águia S.A.`, which is the only match, presses Enter, and presses "My list is complete".
- **Right answer:** The bank is listed, as Enter does in the firm's picker, or she's told that it isn't before the list is confirmed. Every later check rests on this list.
- **What it did:** Enter closed the suggestions, and added nothing. The page said "Your list is confirmed", with the bank's name still in the field. The only sign was that its group had no "Blocked" card. She was then hired for a Banco Águia S.A. hearing, and was sent the notes.

**3. A lawyer is told that a listed company isn't in the directory.**
- **Input:** Under Conflicts, a lawyer pastes `Banco Águia S/A` or `Banco Aguia SA`, or the name with two spaces in it or one before it.
- **Right answer:** Banco Águia S.A. is offered. README.md says that "Banco Águia S.A." and "Banco Águia S/A" are one name, and NOTES.md that spacing and punctuation don't make another.
- **What it did:** It said "The directory has no other company with that name." A lawyer who believes that confirms her list without the bank, and no prompt will name it, since it isn't new.

**4. A lawyer's updates count her rivals' quotes.** This one is minor, and doesn't show on the screen.
- **Input:** Zoe quotes for a hearing, and so do 1, 3 or 8 lawyers who joined before her. The firm accepts one of theirs, or cancels. She reads the first 14 hex digits of the update's `id`, from `updates/list`, as a number.
- **Right answer:** Her replies are the same however many others quoted. NOTES.md says that a lawyer never sees another's quotes, and README.md that no route tells her about one.
- **What it did:** The number ended in 001, 003 and 008, and in 000 if nobody else had quoted. After a move that ended her quote, it counted the quotes and hearings that those lawyers lost by their private conflicts.

### For the owner to decide
I saw each of these. README.md, NOTES.md or a ticket allows them, or says nothing, but they could hurt someone.
1. **Two renames take a name to another group, and no lawyer is shown it.** "Cartão Águia", in the group that Ana blocks, was renamed, and "Lojas Sol" was renamed "Cartão Águia". She had no prompt, and was hired for a Cartão Águia hearing. Rule 14 only covers moves.
2. **A lawyer can be hired for a company that she has never checked.** One was added after Ana had confirmed. With the prompt still unanswered, she quoted, was hired and was sent the notes. Nothing shows the firm that her list is out of date.
3. **"Keep mine" drops a colleague's company unseen.** Two coordinators each added a company to one hearing. The second was told only "This changed while you were editing", where the notes' form quotes the other's text. "Keep mine" removed the first one's company, and the history names neither.
4. **Disabling a lawyer uncovers tomorrow's hearing, and its poster isn't told.** An admin disabled her, and only she was mailed. The poster is mailed if she steps down.
5. **Nothing records which Pix key a fee was paid to.** A lawyer changed hers while "Has the firm paid…?" was open. It was marked paid with no warning, and neither the hearing nor its history shows a key or the change.
