# Notes

## Open questions about the spec
None.

## Rules that must always hold
Who may see and do what:
- **A visitor** can only join, sign in or reset a password.
- **A lawyer** reads the directory, keeps their own details and conflict list, sees the board, quotes, and reports and sends minutes on the hearings that they're hired for. They never see another lawyer's details, quotes or fees.
- **A coordinator** works for the firm. They keep the directory, post hearings, read and write case notes, keep papers and delegations, read minutes, accept quotes, reschedule hearings, release lawyers, record payments, and invite or disable lawyers. They can't quote.
- **An admin** is a coordinator who also gives out roles, and frees OAB registrations.

The rules:
1. A conflict with one company blocks every company in its group, as the directory stands now.
2. Nobody but its owner sees or changes a conflict list, not even an admin.
3. A lawyer sees no hearings until they've confirmed their conflict list, even an empty one.
4. The board shows only a hearing's town, time and subject, and leaves out those that the lawyer has a conflict with.
5. Nobody is hired for a hearing that they have a conflict with, or stays hired for one that's still to come.
6. Nobody is hired for two hearings that overlap, going by the times that are listed, even under a second account with the same OAB registration, or under one that was freed.
7. A hearing has one lawyer at a time. Only the firm hires, before the hearing begins, and at the fee that the lawyer quoted.
8. A hearing's place, subject, companies and fee don't change under the lawyer who is hired for it. Its time changes only when the firm reschedules it.
9. Case notes are seen only by the firm and by the lawyer who is engaged now, and only the firm writes them.
10. Nobody quotes or reports in someone else's name.
11. A fee that's owed stays owed until the firm records its payment, and that's recorded once.
12. A company never leaves the directory, so no conflict is lost with it. Hearings and conflict lists name only companies that are in it.
13. Filling, changing or canceling a hearing ends its quotes.
14. No company changes group without every lawyer who had confirmed their list being shown it.
15. A quote that meets a conflict ends for good, whether the list or the directory changed. To the firm it looks like a withdrawal.
16. Nothing is owed for a hearing that its lawyer reports not attending.
17. Papers and a delegation, even their names and number, reach only the firm and the lawyer who can read that hearing's notes at that moment, even by a saved link. Only the firm changes them.
18. A delegation is void for good once its lawyer is released, steps down or is taken off, or the hearing is canceled. A void one never reaches a lawyer, and no lawyer gets another's delegation or minutes.
19. No file changes who is hired or what's owed, or shows the firm a lawyer's conflict.
20. A hired lawyer's hearing never changes time without their being told, and a delayed mail never leaves them with an old time as the last word, unless it's given up.
21. Every mail about a hearing is tried for three days, whatever the relay answers, and holds up nobody else's.
22. The mail that ends a hiring names every time that the hearing had during it, and no other.
23. No file downloads under an ending that isn't its type's.
24. No hearing is saved, and no list confirmed, without a company that its user typed and left in the field.
25. A company that a lawyer picks, by mouse or by keyboard, is listed, or they're asked about it, or they're told why it wasn't saved.
26. A conflict with a coming hearing that a lawyer had when their screen last updated is listed only once they've agreed.

## Other rules that a user would notice
- A hearing's subject is its kind and a topic from a fixed list. The court's name is part of the case notes.
- Times are by the court's clock, which goes by its state, apart from western Amazonas and Fernando de Noronha. Those are recognized by the town's name, whatever is written around it, but not if it's misspelled. A hearing lasts 10 to 480 minutes, and is posted at most two years ahead.
- A hearing involves 1 to 20 companies, on either side, and a conflict with any of them blocks it.
- Fees are whole reais, from 1 to 50,000. The firm pays by Pix, outside the app.
- A lawyer may quote for hearings that overlap each other, but not for one that overlaps a hearing that they're hired for.
- If a move ends a quote, its lawyer's Updates says that a change to the directory did, naming no company. No mail is sent. They can quote afresh if the conflict goes.
- To change anything but the time of a hearing that has a lawyer, the firm releases them first. A lawyer can step down until it begins. Either way it goes back on the board, and no fee is owed. Nor is one owed for a canceled hearing.
- A lawyer can report once the hearing has begun. That ends their engagement and closes the notes, but the hearing's time stays taken.
- A report is final, and the firm can't dispute it. It makes the fee owed, even for "Not held", unless it's "I couldn't attend", as the form says. Both sides then see the hearing as "Not attended". It can't be marked paid, and is in no total of fees.
- A report that was saved as "Not held, or I couldn't attend" keeps that wording and its fee. No new one can say that.
- Until the report is in, the firm can release a lawyer who didn't turn up, or one who did, and then owes nothing.
- A lawyer who is disabled, or joins the firm, loses their quotes and their coming hearings.
- An OAB registration can be on one account only. A lawyer can't change its state or number while they have a hearing that isn't over.
- People shows the registration of each account that has given one, even if it has since joined the firm, and can be searched by it.
- An admin can free a disabled account's registration, after confirming, unless that account has a hearing that isn't over. Another account can then take it. Disabling alone frees nothing.
- An account whose registration was freed can never be enabled again, so it can't send a report that's still due. Its past hearings and owed fees stay as they are.
- Names in the directory are unique, whatever their case, accents, spacing, punctuation and invisible characters. A symbol such as "+" still counts. Pairs that were saved before that rule stay, and can be moved. Only an empty group can be removed.
- The Directory's search and both company pickers find any part of a company's or a group's name, and ignore all that its uniqueness does. Punctuation that's typed alone, such as "&", finds the names that have it.
- A picker leaves out the companies that are already picked. If what's typed leaves nothing to offer, it says "The directory has no other company with that name.", and a hearing's adds "Add a new one there first."
- Text in a company picker stays until it's picked or cleared. While there's any but spaces, posting, saving and confirming are refused, with a message by the field.
- Under Conflicts, Enter adds a company if it's the only match, and with several it adds none. In a hearing it adds the one that's highlighted. A conflict that can't be saved goes back in the field, and confirming waits for any that's being saved or asked about.
- A lawyer who picks a company from the group of a coming hearing of theirs is asked at once whether to "List it and step down". If the hearing only reaches their screen while the pick waits for an earlier save, they're asked then. The question stays until it's answered, and the press that picked the company doesn't answer it, even if it's held down. Saying no lists nothing, and leaves the field empty.
- A lawyer is prompted to check their list when the directory gains companies that it doesn't block, or any company changes group, but not by a rename. Their board stays open meanwhile. If the directory has just changed in either way, they have to press again to confirm.
- A lawyer's conflicts screen lists every move since they last confirmed, whatever they list and even if it was undone, with the company, both groups and the date. It uses today's names, and adds the company's name before the move if that was another. Moves that were made before they were recorded aren't listed.
- Case notes and reports aren't stored on the device as they're typed, so the page asks before an unsaved one is left. A phone may not ask at a reload.
- Updates shows a lawyer their latest 100 events. They're also mailed when they're hired, taken off or paid, and when their hearing is rescheduled or canceled or its notes, papers or delegation change. A mail that's still waiting is dropped if they've since been hired for that hearing or lost it, so their last one says how things stand. The coordinator who posted a hearing is mailed when its lawyer steps down or reports, and for each sending of minutes after the report.
- If the coordinator who posted a hearing is disabled or no longer in the firm when a mail for them is sent, it goes to every enabled admin instead, including one who has only been invited.
- A lawyer who gains a conflict after being hired loses the case notes, papers and delegation at once, and is taken off the hearing if it hasn't begun. If it has, they can still send minutes, report and be paid, and the delegation isn't void. They also still get the update and the mail about a change to its notes, papers or delegation, which say nothing of what changed, since holding those back would show the firm the conflict.
- A lawyer who never reports keeps the case notes until the firm releases them, and no fee can be recorded. One who has been disabled, or has joined the firm, can't report, or send or remove minutes, until that's undone.
- Travel doesn't count as overlap: one hearing may begin as another ends, even in another town. The coordinator is shown the lawyer's other hearings that day before accepting.
- A hearing's real time is worked out when it's posted or changed. If Brazil brought back summer time, those already posted could be an hour out when overlaps are judged.
- Anyone may join and quote, and the coordinator has to check their OAB number before accepting. Someone who is registered in two states can have two accounts, and be hired on both at once.
- The screens are in English. Loading one puts no panic in the server's log.

Rescheduling:
- The firm gives a hearing that has a lawyer a new day, start and length, by the court's clock and within the limits for posting one. It can until the lawyer reports, also after the old start, but not while there are minutes from this hiring.
- The lawyer, fee, case notes, papers and delegation carry over, and everything then goes by the new time. The lawyer doesn't have to agree, and can step down until the new start. Nothing is owed for the old one.
- It's refused if the new time overlaps another hearing of that lawyer's, or if the hearing's lawyer, fee or listing isn't what it was when the form was opened. A refusal says why, and changes nothing. Saving the same time again changes nothing and tells nobody.
- It's refused if the lawyer is disabled, has joined the firm, or has changed their OAB registration since they were hired. A change of registration that an earlier release saved isn't known. One who has gained a conflict is taken off as the hearing takes its new time, which the firm sees as stepping down.
- The lawyer gets one update and one mail, each with both times and no more than the board shows. The history shows the firm both times, and who rescheduled it.
- Any mail that's still waiting for that lawyer gives the newest time when it's sent. One about a rescheduling is dropped if the hearing is back at that mail's old time.
- A lawyer's "You're no longer hired" or "Canceled" gives the hearing's time, and then each other time that it had during that hiring, once, as "Old time". Those are in the order that the hearing first had them, and not by date. Another length counts as another time. The firm's mail has just the one.

Files:
- A file is a PDF, JPEG or PNG, going by its first bytes, of up to 10,000,000 bytes. Files are listed oldest first, with name, size and date, and for the firm their sender. Two can have one name. Each is downloaded byte for byte, under its name. If that doesn't end as its type does, in any case, the download adds ".pdf", ".jpg" or ".png". A JPEG may also end in ".jpeg".
- Up to five papers or minutes are sent at once. If one is refused, none is saved, and the message says why. Removing a file asks first, and ends its link.
- The firm adds papers until the hearing is reported on or canceled, and removes them at any time. A hearing holds 20. They stay when the hearing or its lawyer changes.
- The delegation is one file, for the lawyer who is hired now. The firm adds, replaces or removes it until the report. It's refused if the screen that sent it showed another lawyer. A replaced one is gone, with its link.
- The firm sees each void delegation, marked "Void" with its lawyer's name, even after a new one is added. It can remove one unless the hearing has been reported on, and no lawyer is told. A report doesn't make a delegation void.
- A coming hearing that has a lawyer and no valid delegation is marked "Needs a delegation", for the firm and that lawyer. The firm's list counts these, and has a tab for them.
- The hired lawyer adds up to 10 files of minutes once the hearing has begun, also after reporting or being paid, but not after "I couldn't attend". Reporting doesn't need them.
- The firm sees all minutes. Their sender sees them unless they're released or the hearing is canceled, and only they remove one, while they see it and until the fee is marked paid. Minutes from an earlier hiring count for nothing in a later one, even of the same lawyer.
- A hearing whose fee is owed and has no minutes is marked "No minutes" for both sides, in their lists too. Marking it paid warns of that, and still works. If the last file was removed after the question was asked, the coordinator is warned and presses again.
- A hearing's history shows the firm who added, replaced or removed which file. Each sending or removal of papers or the valid delegation gives the hired lawyer one update and one mail until they report, always in the same words. No update or mail has a file or its name. A lawyer gets no update for their own minutes.
