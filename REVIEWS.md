# Reviews

## 2027-01-09, at 1e9c17a
### What I tried
- **The built server, with a real mail relay on loopback:** a stranger and lawyers rescheduling, a repeated request, eight reschedulings at once, two onto one lawyer's same hour, and a kill while mail was going out. Also requests from someone who was demoted or disabled halfway through them, odd dates and file names, a conflict just before acceptance, and the last release's data.
- **The page, in scenes:** stale forms, a reload, a report that's being typed when its hearing is rescheduled, a delegation for a lawyer who has just been replaced, fees such as "150,00" and "1.200", and a directory of 3,000 companies. Also mail outages of 71 to 96 hours, and files after eight days and a restart.
- **Size:** 20 lawyers with 500 hearings each, and 2,000 open hearings with 10,000 quotes. The figures above the firm's list took 1.5 s, a board 0.2 s, and the other calls that I timed under 0.1 s.

### Bug
**1. A full mailbox loses the mail about a new time for good, after one try.**
- **Input:** A lawyer is hired for January 19 at 09:00, and gets "You're hired". The firm reschedules the hearing to January 14 at 15:00. For the next few seconds the relay answers her address (RCPT TO) with `552 5.2.2 mailbox full`, and then it takes mail again.
- **Right answer:** The mail is tried again, and she gets "Rescheduled" with January 14. README.md says that mail is tried for three days. The ticket's case 8 has the newest time arrive once mail works again, and rule 20 says that an old time is never her last word.
- **What it did:** It logged "gave up on … in letters after 1 tries", and had sent nothing seven minutes later. Her last mail gives January 19, five days after the hearing. Her Updates is the only notice, and nothing shows the firm that the mail was lost.
- The same happened with `552` with no further code, `550 mailbox unavailable`, and `550 5.2.1` for a recipient who is getting mail too fast. After `452 4.2.2 mailbox full` the mail did arrive.

### For the owner to decide
I saw each of these. README.md, NOTES.md or the ticket names or allows them, but they could hurt someone.
1. **An outage of over three days leaves an old time as the last mail.** A hearing was moved from March 20 to March 15 while the relay was down. After 71 hours the mail came. After 73 it never did, and the last one said March 20. Rule 20 and the ticket say "never".
2. **Rescheduling the wrong hearing can't be undone once its old start has passed.** One that had begun was moved ten months on. Its lawyer's report was refused, and so was moving it back. To be paid, she needs a made-up time, which stays as the hearing's. Releasing a lawyer who attended also leaves nothing owed.
3. **Rescheduling shows the firm a late conflict.** The form says that everything carries over, and on Save the history at once says "ana stepped down", which little else could explain. She gets "You're no longer hired", and not the mail with both times. This is the first question in NOTES.md.
4. **A company that's listed under two spellings gets past a conflict.** A lawyer who had listed "Banco Águia" was hired against "Bco. Águia", in another group, and was sent the notes.
5. **Each side can work out the other's secret.** Moving a company into a hearing's group and back ended just the quote of the lawyer who had listed it, though she was shown both moves. A lawyer who added and removed one company saw which hearing involved its group, and nobody was told.
6. **A lawyer can send the firm a script as minutes.** "ata.pdf.bat", whose first line was `%PDF-1.7`, was accepted, and was served to the coordinator under that name.
7. **There are three ways to book one lawyer twice.**
   - With a misspelled town. 09:00 in "Tabatiga" and 10:00 in Manaus were both accepted, though with "Tabatinga" they clash.
   - With two accounts, registered in two states.
   - With a registration that changed hands under the last release. Ana was hired as OAB/SP 1, and gave it up after her hearing. Bia took it and was hired. After the upgrade, Ana's hearing was rescheduled to the same hour as Bia's.
