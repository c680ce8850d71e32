# Notes

## Rules that must always hold
1. The pages I've used plus the pages held for me never exceed my quota, even if I send two jobs, or add copies to them, at once.
2. My held total is always the sum of the holds of my open jobs.
3. When my job ends, I get back exactly its held pages minus the pages printed. That's never negative, and I pay for no page that wasn't reported.
4. Once my job has ended, no printer's report changes it or my quota. Once I've cancelled it, it never goes back to `waiting`, `queued` or `printing`.
5. From my first job or grant in a term, my quota for it only ever grows, and only by what the help desk grants. Nobody grants pages to themselves.
6. Only I and the help desk can see my quota or cancel my jobs.
7. Only the printer that my job was last sent or released to, by me or by my card, can begin it or report on it. Only one printer ever begins it, whatever happens at the same moment.
8. My job has 24 hours from its sending to be picked up, wherever it has been, and only a pickup or a new page gives it longer. Once its time is up, it ends and its unprinted pages are refunded. Nothing then begins it, charges more for it or keeps its pages from me, whatever anyone else does.
9. Releasing, moving or recalling my job never changes my quota, its hold or when it expires.
10. My job's copies and hold never change once a printer has begun it, even if I ask at that very moment. Changing them before that never changes my used pages, or any other job. An overdue job that's saved as ended along with the change is the expiry's doing.
11. A remembered tap, repeated, releases nothing.
12. No user or printer can fill the database by repeating a request. That doesn't cover what only admins and the help desk can do.
13. Whatever admins do, even at the same moment, one enabled admin who knows their password remains, and can let any other user back in.

## Other rules
These are the ones that neither SPEC.md nor README.md gives.

### Terms and grants
- A job counts against the term in which it was sent, even if it's released or printed after that has ended. Nothing carries over to the next term.
- Terms can't overlap. Between them, sending a job gets 409 `no_term`, and so does a grant or a request for a quota that names no term.
- A quota follows its user's kind, up or down, until their first job or grant in the term. A refused job doesn't count.
- A term can be deleted and added again only until someone has a job or a grant in it, so a used term's pages are final.
- A grant can't be for a term that has ended. Each records who made it.

### Jobs
- A change counts as made when its turn at the user's quota comes, by the database's clock. So one that arrives just before a job's `expires_at`, and has to wait, may be too late. Which term is running, and a grant's date, go by the server's clock before that wait.
- No printer can see a waiting job. Its `printer_id` stays null if it ends there.
- A report for a queued job counts as its pickup.
- A job ends at the first report that reaches its hold, so only what that report has beyond the hold is recorded, as `overrun`.
- Cancelling a job twice is harmless. Cancelling one that ended in another way gets 409 `ended`.
- A cancel, a recall or a change of copies acts on the jobs as they are now, even if it's repeated under the same `Idempotency-Key`.
- A release of someone else's job gets 403 for the help desk and admins, and 404 for other users. After those comes 400 for an unknown or deleted printer, whatever the job's state.
- A change of copies gets 400 for a bad body, whoever's job it is, and next the same 403 or 404 as a release. Then comes 409 `begun` or `ended`, even for the number that the job has or one that wouldn't fit.
- Deleting a printer recalls even a job that's sent or released at that moment. Those that it has begun end or expire in the usual way.
- Everyone's jobs are numbered in one sequence, so their ids show about how many others have been sent, though not whose or how large.

### Cards and taps
- A user has at most one card, and keeps it from other users even while they're disabled.
- A tap queues its user's waiting jobs of any term. Text that's too short or long for a card gets 400.
- A tap's `Idempotency-Key` can be any text, and an empty one counts as none. It belongs to the printer, even if that gets a new key to sign in with.
- A remembered tap's repeat gets its first reply even if the card has since been changed, or its user disabled. Another card under its key gets 409 `key_reused` even if it's unknown. Neither extends its day.

### Accounts
- A password code works once, and disabling its user ends it. Asking for one for a disabled user gets 409 `disabled`.
- An admin who tries to change their own role or `disabled`, or to give themselves a code, gets 403. If two admins remove each other at once, at most one succeeds.
- A step that needs the admin's `password` needs it even if it would change nothing. It's 400 if that's missing, and 403 `bad_password` if it's wrong. Other edits need none, but one that's sent is checked. A refused request changes nothing.
- An edit to a user that has a `password` isn't made again if it's retried under the same `Idempotency-Key`, but gets 409 `already_done` in place of its first reply.
