# Notes

## Open questions
- **Should a change of kind alter a quota that hasn't been touched yet?** It does, so that an admin can mend a wrong enrolment. But a member of staff who has only looked at their quota sees it fall if they're made a student, which rule 5 read strictly forbids. Once they have a job or a grant in the term, it can't.
- **How is an admin removed, or their password changed?** No route can reset, demote or disable one, even at their own request, so today it takes a change in the database. That includes an admin whose password has been stolen. Nobody can change their own password, and a disabled user's old one works from when they're enabled until they're given a code. The alternative is a route to change one's own password, and a role above admin.
- **Should pages that are reported after a job has expired be charged?** They aren't, since a report for a finished job changes nothing. So if a printer prints a job and is then offline for a day, that job is free. The alternative is to keep the hold of a job that was picked up until the help desk settles it.
- **How is a mistyped grant or term mended?** It isn't. A grant is final, even one of 1,000,000 pages that the help desk gave themselves, and a term's pages are fixed once anyone has a job in it. The alternative is to let an admin take back unspent pages, which would end rule 5.
- **Should an admin see who has which role?** `GET /users` shows neither `role` nor `disabled`, so only the database can say who may grant pages.
- **Should a user's requests be limited?** They aren't. One user with 5,000 jobs in a term and 600 requests open at once slowed other people's from 20 ms to as much as 5 s, though none of theirs failed. A limit would also apply to a busy printer.
- **When is a job cancelled, if its printer has already begun?** A refund at once would give away the pages that are out but not yet reported, since a report for a cancelled job changes nothing. So such a job is `cancelling`, and still open, until the printer's last report. A job that's still queued is cancelled at once.
- **What if a printer reports more pages than the job holds?** Charging them would make the refund negative, and could pass the quota, and refusing the report would leave a printed job unpaid. So the job costs its whole hold, and the rest is recorded as its `overrun` and isn't charged. A job ends as soon as a report reaches its hold, so a printer that reports each page records no overrun at all. The page count is the sender's word, since this service never sees the document, so a printer has to stop at the hold, or a job sent as one page can print any number for the price of one.
- **How long may a job wait for its printer?** The spec gives no time. It's 24 hours, and the same for a printer that picks a job up and then reports no new page.
- **Do students and staff get the same quota?** Each term has a number for each.

## Rules that must always hold
1. The pages I've used plus the pages held for me never exceed my quota, even if I send two jobs at once.
2. When my job ends, I get back exactly its held pages minus the pages printed. That's never negative, and I pay for no page that wasn't reported.
3. My held total is always the sum of the holds of my open jobs.
4. Once my job is finished or cancelled, no printer's report changes it or my quota.
5. My quota only ever grows, and only by what the help desk grants.
6. Only I and the help desk can see my quota or cancel my jobs, and only the printer that I chose can report on one.
7. My pages aren't held for ever by a job that no printer is working on.
8. My job doesn't expire until its printer has had a full day, and only a pickup or a new page gives it longer.
9. Once I've cancelled my job, it never goes back to `queued` or `printing`.
10. No user or printer can fill the database by repeating a request.
11. If I can't sign in, I can't be made an admin, since nobody could then let me in.

## Other rules
- A job counts against the term in which it was sent, even if it's printed after that has ended. Nothing carries over to the next term.
- Terms can't overlap. Between them, sending a job gets 409 `no_term`, and so does asking for a quota without naming a term.
- A user's starting quota is fixed by their first job or grant in a term. Changing their kind after that doesn't alter it, and a refused job doesn't count.
- A term can be deleted only until someone has a job or a grant in it.
- A grant is final, and can't be for a term that has ended. The help desk can grant pages to themselves, and each grant records who made it.
- A report that's lower than an earlier one doesn't lower the charge, though a final one still ends the job. A report for a queued job counts as its pickup.
- An expired job pays for the pages that were reported. If it was `cancelling`, it ends as `cancelled`.
- Cancelling a job twice is harmless, and shows the job as it is now, even under the same `Idempotency-Key`. Cancelling one that ended in another way gets 409 `ended`.
- Deleting a printer or disabling a user leaves their open jobs as they are, to end or expire in the usual way.
- A password code works once, within a week. Disabling its user ends it, and asking for one for a disabled user gets 409 `disabled`.
- Making a user an admin gets 409 `not_signed_in` unless they have a session.
- Everyone's jobs are numbered in one sequence, so their ids show about how many others have been sent, though not whose or how large.
- A user can send 5,000 jobs in a term, counting cancelled ones. A job's pages and copies, a grant and a term's starting quota can each be up to 1,000,000, and a whole quota up to 1,000,000,000. A title or a reason can have 200 characters.
