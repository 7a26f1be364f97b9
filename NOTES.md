# Notes

## Open questions about the spec
- **What if a conflict appears after hiring?** The spec only checks at acceptance. Here the lawyer loses the case notes at once, and is taken off the hearing if it hasn't begun. If it has, they can still report on it and be paid.
- **How secret can a hearing's companies be?** A lawyer who adds a company to their list can watch which hearings leave the board, and so work out their group. That follows from leaving hearings out, and nothing limits how often a list changes.
- **How secret can a conflict list be?** The firm is never shown one, and a conflict looks to it like a withdrawn quote or a lawyer who stepped down. But a coordinator who moves a company to another group, and sees a lawyer drop out, can guess why.
- **Does travel count as overlap?** Here it doesn't: one hearing may begin as another ends, even in another town. The coordinator is shown the lawyer's other hearings that day before accepting.
- **Who checks that a lawyer is one?** Anyone may join and quote. The coordinator sees the OAB number that they gave, and has to check it before accepting.
- **Should the screens be in Portuguese?** They're in English, as the spec is.

## Rules that must always hold
Who may see and do what:
- **A visitor** can only join, sign in or reset a password.
- **A lawyer** reads the directory, keeps their own details and conflict list, sees the board, quotes, and reports on the hearings that they're hired for. They never see another lawyer's details, quotes or fees.
- **A coordinator** works for the firm. They keep the directory, post hearings, read and write case notes, accept quotes, release lawyers, record payments, and invite or disable lawyers. They can't quote.
- **An admin** is a coordinator who also gives out roles.

The rules:
1. A conflict with one company blocks every company in its group, as the directory stands now.
2. Nobody but its owner sees or changes a conflict list, not even an admin.
3. A lawyer sees no hearings until they've confirmed their conflict list, even an empty one.
4. The board shows only a hearing's town, time and subject, and leaves out those that the lawyer has a conflict with.
5. Nobody is hired for a hearing that they have a conflict with, or stays hired for one that's still to come.
6. Nobody is hired for two hearings that overlap.
7. A hearing has one lawyer at a time. Only the firm hires, before the hearing begins, and at the fee that the lawyer quoted.
8. A hearing's place, time, subject, companies and fee don't change under the lawyer who is hired for it.
9. Case notes are seen only by the firm and by the lawyer who is engaged now, and only the firm writes them.
10. Nobody quotes in someone else's name.
11. A fee that's owed stays owed until the firm records its payment, and that's recorded once.
12. A company never leaves the directory, so no conflict is lost with it.
