# Notes

## Open questions about the spec
None.

## Rules that must always hold
Who may see and do what:
- **A visitor** can only join, sign in or reset a password.
- **A lawyer** reads the directory, keeps their own details and conflict list, sees the board, quotes, and reports and sends minutes on the hearings that they're hired for. They never see another lawyer's details, quotes or fees, and nobody quotes or reports in their name.
- **A coordinator** works for the firm. They keep the directory, post hearings, read and write case notes, keep papers and delegations, read minutes, accept quotes, reschedule hearings, release lawyers, record payments, and invite or disable lawyers. They can't quote.
- **An admin** is a coordinator who also gives out roles, and frees OAB registrations.

Conflicts:

1. A conflict with one company blocks every company in its group, as the directory stands now. Hearings and conflict lists name only the directory's companies, and no company ever leaves it.
2. Nobody is hired for a hearing that they have a conflict with, or stays hired for one that's still to come. A quote that meets a conflict ends for good, whether the list or the directory changed.
3. Nobody but its owner sees or changes a conflict list, not even an admin. To the firm a conflict looks like a withdrawn quote or like stepping down, and no file shows it.
4. A lawyer sees no hearings until they've confirmed their list, even an empty one. The board then shows only a hearing's town, time and subject, and leaves out those that they have a conflict with.
5. No company changes group without every lawyer who had confirmed their list being shown it.
6. No company that's typed or picked is dropped without a word. No hearing is saved, and no list confirmed, without one that was left in the field. One that a lawyer picks, by mouse or by keyboard, is listed, or they're asked about it, or they're told why it wasn't saved.
7. A conflict with a coming hearing that a lawyer had when their screen last updated is listed only once they've agreed.

Hiring and fees:

8. Nobody is hired for two hearings that overlap, going by the times that are listed, even under a second account with the same OAB registration, or under one that was freed.
9. A hearing has one lawyer at a time. Only the firm hires, before the hearing begins, and at the fee that the lawyer quoted. Filling, changing or canceling a hearing ends its quotes.
10. A hearing's place, subject, companies and fee don't change under the lawyer who is hired for it. Its time changes only when the firm reschedules it, and never without their being told.
11. A fee that's owed stays owed until the firm records its payment, and that's recorded once. Nothing is owed for a hearing that its lawyer reports not attending, and no file changes who is hired or what's owed.

Case notes and files:

12. Case notes, papers and a delegation reach only the firm and the lawyer who is engaged at that moment, even by a saved link. So do those files' names and number. Only the firm changes any of them.
13. A delegation is void for good once its lawyer is released, steps down or is taken off, or the hearing is canceled. A void one never reaches a lawyer, and no lawyer gets another's delegation or minutes.
14. No file downloads under an ending that isn't its type's.

Mail:

15. Every mail about a hearing is tried for three days, whatever the relay answers, and holds up nobody else's. Unless one is given up, a delay never leaves a lawyer with an old time as the last word.
16. The mail that ends a hiring names every time that the hearing had during it, and no other.

## Other rules that a user would notice
Hearings and quotes:
- The screens are in English.
- A hearing's subject is its kind and a topic from a fixed list. The court's name is part of the case notes.
- A hearing involves 1 to 20 companies, on either side, and a conflict with any of them blocks it. It lasts 10 to 480 minutes, and is posted at most two years ahead.
- Times are by the court's clock, which goes by its state, apart from western Amazonas and Fernando de Noronha. Those are recognized by the town's name, whatever is written around it, but not if it's misspelled. If Brazil brought back summer time, hearings that are already posted could be an hour out when overlaps are judged.
- A quote has a fee of 1 to 50,000 whole reais, and a message of up to 300 characters. The firm sees the cheapest first, and of two that are equal, the earlier. One that's sent again counts from then.
- A lawyer may quote for hearings that overlap each other, but not for one that overlaps a hearing that they're hired for.
- Travel doesn't count as overlap: one hearing may begin as another ends, even in another town. The coordinator is shown the lawyer's other hearings that day before accepting.
- Case notes and reports aren't stored on the device as they're typed, so the page asks before an unsaved one is left. A phone may not ask at a reload.

Leaving a hearing, reporting and fees:
- To change anything but the time of a hearing that has a lawyer, the firm releases them first. It can until the report is in, even if they attended. A lawyer can step down until the hearing begins. Either way it goes back on the board, and no fee is owed. Nor is one owed for a canceled hearing.
- A lawyer who gains a conflict after being hired loses the case notes, papers and delegation at once. If the hearing has begun, they can still send minutes, report and be paid, and the delegation isn't void.
- A lawyer can report once the hearing has begun. That ends their engagement and closes the notes, but the hearing's time stays taken. One who never reports keeps the notes until the firm releases them, and no fee can be recorded.
- A report is final, and the firm can't dispute it. It makes the fee owed, even for "Not held", unless it's "I couldn't attend", as the form says. Both sides then see the hearing as "Not attended", and it's in no total of fees.
- An old report may say "Not held, or I couldn't attend", and its fee is owed. No new one can say that.

Rescheduling:
- The firm gives a hearing that has a lawyer a new day, start and length, by the court's clock and within the limits for posting one. It can until the lawyer reports, also after the old start, but not while there are minutes from this hiring.
- The lawyer, fee, case notes, papers and delegation carry over, and everything then goes by the new time. The lawyer doesn't have to agree, and can step down until the new start. Nothing is owed for the old one.
- It's refused if the new time overlaps another hearing of that lawyer's, or if the hearing's lawyer, fee or listing isn't what it was when the form was opened. It's also refused if the lawyer is disabled, has joined the firm, or has changed their OAB registration since they were hired. A refusal says why, and changes nothing.
- The lawyer gets one update and one mail, each with both times. The history shows the firm both times, and who rescheduled it. Saving the same time again changes nothing and tells nobody.

Accounts and registrations:
- Anyone may join and quote, and the coordinator has to check their OAB number before accepting. Someone who is registered in two states can have two accounts, and be hired on both at once.
- A lawyer who is disabled, or joins the firm, keeps a hearing that has begun. They can't report on it, or send or remove its minutes, until that's undone.
- People shows the registration of each account that has given one, even if it has since joined the firm, and can be searched by it.
- An admin can free a disabled account's registration, after confirming, unless that account has a hearing that isn't over. Only then can another account take it. The freed account keeps its past hearings and owed fees, but can never be enabled again, so it can't send a report that's still due.

The directory and conflict lists:
- Names in the directory are unique, whatever their case, accents, spacing, punctuation and invisible characters. A symbol such as "+" still counts. Only an empty group can be removed.
- The Directory's search and both company pickers find any part of a company's or a group's name, and ignore all that its uniqueness does. Punctuation that's typed alone, such as "&", finds the names that have it.
- A picker leaves out the companies that are already picked. If what's typed leaves nothing to offer, it says "The directory has no other company with that name.", and a hearing's adds "Add a new one there first."
- Text in a picker stays until it's picked or cleared. While there's any but spaces, posting, saving and confirming are refused, with a message by the field.
- Under Conflicts, Enter adds a company if it's the only match, and with several it adds none. In a hearing it adds the one that's highlighted. A conflict that can't be saved goes back in the field, and confirming waits for any that's being saved or asked about.
- A lawyer who picks a company from the group of a coming hearing of theirs is asked at once whether to "List it and step down". If the hearing only reaches their screen while the pick waits for an earlier save, they're asked then. The question stays until it's answered, and the press that picked the company doesn't answer it, even if it's held down. Saying no lists nothing, and leaves the field empty.
- A lawyer is prompted to check their list when the directory gains companies that it doesn't block, or any company changes group. Their board stays open meanwhile. If the directory has just changed in either way, they have to press again to confirm.
- A lawyer's conflicts screen lists every recorded move since they last confirmed, whatever they list and even if it was undone, with the company, both groups and the date. It uses today's names, and adds the company's name before the move if that was another.
- If a move ends a quote, its lawyer's Updates says that a change to the directory did, naming no company. No mail is sent. They can quote afresh if the conflict goes.

Files:
- A file is a PDF, JPEG or PNG of up to 10,000,000 bytes. Files are listed oldest first, with name, size and date, and for the firm their sender. Two can have one name. If a name doesn't end as its type does, in any case, the download adds ".pdf", ".jpg" or ".png". A JPEG may also end in ".jpeg".
- Up to five papers or minutes are sent at once. If one is refused, none is saved, and the message says why. Removing a file asks first.
- The firm adds papers until the hearing is reported on or canceled, and removes them at any time. A hearing holds 20. They stay when the hearing or its lawyer changes.
- The delegation is one file, for the lawyer who is hired now. The firm adds, replaces or removes it until the report. It's refused if the screen that sent it showed another lawyer. A replaced one is gone, with its link.
- The firm sees each void delegation, marked "Void" with its lawyer's name, even after a new one is added. It can remove one unless the hearing has been reported on, and no lawyer is told.
- A coming hearing that has a lawyer and no valid delegation is marked "Needs a delegation", for the firm and that lawyer. The firm's list counts these, and has a tab for them.
- The hired lawyer adds up to 10 files of minutes once the hearing has begun, also after reporting or being paid, but not after "I couldn't attend". Reporting doesn't need them.
- The firm sees all minutes. Their sender sees them unless they're released or the hearing is canceled, and only they remove one, while they see it and until the fee is marked paid. Minutes from an earlier hiring count for nothing in a later one, even of the same lawyer.
- A hearing whose fee is owed and has no minutes is marked "No minutes" for both sides, in their lists too. Marking it paid warns of that, and still works. If the last file was removed after the question was asked, the coordinator is warned and presses again.
- A hearing's history shows the firm who added, replaced or removed which file.

Updates and mail:
- Updates shows a lawyer their latest 100 events. They're also mailed when they're hired, taken off or paid, and when their hearing is rescheduled or canceled. No update or mail says more of a hearing than the board does, or has a file or its name.
- Until they report, the hired lawyer gets one update and one mail for each change to the notes, and for each sending or removal of papers or the valid delegation. Those about files are always in the same words. A lawyer who has gained a conflict gets them too, since holding them back would show it to the firm. Their own minutes give them no update.
- A lawyer's mail that's still waiting gives the newest time when it's sent. It's dropped if they've since been hired for that hearing or lost it, or if it's about a rescheduling and the hearing is back at its old time.
- A lawyer's "You're no longer hired" or "Canceled" gives the hearing's time, and then each other time that it had during that hiring, once, as "Old time". Those are in the order that the hearing first had them, and another length counts as another time.
- The coordinator who posted a hearing is mailed when its lawyer steps down or reports, and for each sending of minutes after the report. That mail gives one time. If they're disabled or no longer in the firm when it's sent, it goes to every enabled admin instead, including one who has only been invited.
