# Notes

## Rules that must always hold
1. The pages I've used plus the pages held for me never exceed my quota, even if I send two jobs, or add copies to them, at once.
2. When my job ends, I get back exactly its held pages minus the pages printed. That's never negative, and I pay for no page that wasn't reported.
3. My held total is always the sum of the holds of my open jobs.
4. Once my job is finished or cancelled, no printer's report changes it or my quota.
5. From my first job or grant in a term, my quota for it only ever grows, and only by what the help desk grants.
6. Only I and the help desk can see my quota or cancel my jobs, and only the printer that I last chose can report on one.
7. My pages aren't held for ever by a job that no printer is working on.
8. My job has 24 hours from its sending to be picked up, wherever it has been, and then expires with a full refund. Only a pickup or a new page gives it longer.
9. Once I've cancelled my job, it never goes back to `waiting`, `queued` or `printing`.
10. No user or printer can fill the database by repeating a request. That doesn't cover what only admins and the help desk can do.
11. An admin can let any other user back in.
12. Whatever admins do, even at the same moment, one enabled admin who knows their password remains.
13. Nobody adds pages to their own quota by a grant.
14. Only one printer ever begins my job, whatever happens at the same moment, and it's the one that it was last sent or released to, by me or by my card.
15. Releasing, moving or recalling my job never changes my quota, its hold or when it expires.
16. Once a printer has begun my job, its copies and its hold never change, even if I ask at that very moment.
17. Changing one job's copies never changes my used pages, or any other job. An overdue job that's saved as ended along with it is the expiry's doing.
18. Once my job's time is up, nothing begins it, charges more for it or keeps its pages from me, whatever anyone else does.
19. A remembered tap, repeated, releases nothing.

## Other rules
- A job counts against the term in which it was sent, even if it's released, printed or given more or fewer copies after that has ended. Nothing carries over to the next term.
- Terms can't overlap. Between them, sending a job gets 409 `no_term`, and so does asking for a quota without naming a term.
- Each term has one number of pages for students and one for staff. A quota follows its user's kind, up or down, until their first job or grant in the term. A refused job doesn't count.
- A term's pages can't be edited. It can be deleted and added again only until someone has a job or a grant in it, so a used term's pages are final.
- A grant is final, and can't be for a term that has ended. Each records who made it, and stays if they lose their role.
- A grant to oneself gets 403 `own_grant`, even from an admin. Any that were made before this rule stay.
- Pages beyond a job's hold aren't charged. The job costs its whole hold, and ends at the first report that reaches that. Only what that report has beyond the hold is recorded, as `overrun`.
- Pages that are reported after a job has ended aren't charged, even if it expired while its printer was offline.
- Cancelling a waiting or queued job ends it at once. One that its printer has begun is `cancelling`, and keeps its hold, until its last report.
- Once it's picked up, a job has 24 hours for each new page.
- A report that's lower than an earlier one doesn't lower the charge, though a final one still ends the job. A report for a queued job counts as its pickup.
- A change counts as made when its turn at the user's quota comes, by the database's clock. So one that arrives just before a job's `expires_at`, and has to wait, may be too late.
- An expired job pays for the pages that were reported. If it was `cancelling`, it ends as `cancelled`.
- Cancelling a job twice is harmless, and shows the job as it is now, even under the same `Idempotency-Key`. Cancelling one that ended in another way gets 409 `ended`.
- A job that's sent with no printer is `waiting`, and is accepted, refused and held like any other. No printer can see it. Its `printer_id` is null, and stays so if it ends there.
- Only a job's user can release it, which also moves it if it's queued. The help desk and admins get 403, and other users 404. After those comes 400 for an unknown or deleted printer, whatever the job's state.
- Releasing a job to the printer at which it's `queued` or `printing` changes nothing. Any other that's `printing` or `cancelling` gets 409 `begun`, and an ended one 409 `ended`.
- Only a job's user can change its copies, while it's `waiting` or `queued`. Its hold becomes its pages × the new copies, and its refund goes by that. It keeps its state, printer, place in the list and time to expire.
- More copies get 409 `over_quota` unless the extra pages are available in the job's own term. Fewer always fit, and the number that it already has changes nothing.
- A change of copies gets 400 for a bad body, whoever's job it is. Next, the help desk and admins get 403 for someone else's job, and other users 404. Then a `printing` or `cancelling` job gets 409 `begun`, and an ended one 409 `ended`, even for the number that it has or one that wouldn't fit.
- A user has at most one card, which only an admin sets, and no reply shows. It's 1 to 64 characters, and is compared exactly. Another user's gets 409 `card_taken`, even if they're disabled.
- A tap queues all of the user's waiting jobs, of any term, and none that's queued elsewhere. An unknown card, or a disabled user's, gets 404 `unknown_card`. Text that's too short or long for a card gets 400.
- A recall makes all of a printer's queued jobs `waiting`, however they were sent. Those that it has begun stay with it, and it can still be sent more.
- A tap's `Idempotency-Key` can be any text, and an empty one counts as none. It belongs to the printer, even if that gets a new key to sign in with.
- A remembered tap's repeat gets its first reply even if the card has since been changed, or its user disabled. Another card under its key gets 409 `key_reused` even if it's unknown. Neither extends its day.
- A release, a recall or a change of copies acts on the jobs as they are now, even if it's repeated under the same `Idempotency-Key`.
- Deleting a printer recalls its jobs, even one that's sent or released at that moment. Those that it has begun end or expire in the usual way. A job whose printer was deleted before this rule stays `queued`, and its user can move it.
- Disabling a user leaves their open jobs as they are, to end or expire in the usual way.
- A password code works once, within a week. Disabling its user ends it. A disabled user has to be enabled before they get a code, so asking for one gets 409 `disabled`.
- An admin can demote, disable, enable or give a code to any other admin, with the same effects as for any user, but gets 403 for themselves. If two do so to each other at once, at most one succeeds.
- Each of those, and making someone an admin, needs the caller's `password`, even if it would change nothing. It's 400 if that's missing, and 403 `bad_password` if it's wrong. Other edits need none, but one that's sent is checked. A refused request changes nothing.
- An edit to a user that has a `password` isn't made again if it's retried under the same `Idempotency-Key`, but gets 409 `already_done` in place of its first reply.
- A printer's key keeps working whatever happens to the admin who made it.
- Changing my password ends the old one and all of my sessions, and gives me a new session.
- Each running copy lets one user, over all of their sessions, or one printer have 32 requests open at once. The next gets 429 and changes nothing.
- Everyone's jobs are numbered in one sequence, so their ids show about how many others have been sent, though not whose or how large.
- A user can send 5,000 jobs in a term, counting cancelled ones. A job's pages and copies, a grant and a term's starting quota can each be up to 1,000,000, and a whole quota up to 1,000,000,000. A title or a reason can have 200 characters.
