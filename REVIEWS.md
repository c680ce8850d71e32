# Reviews

## 2027-01-07, of e8576cd

I found one bug, which is minor. No page was lost or counted twice, and nobody reached what wasn't theirs.

### What I tried
All of it ran on the real server and Postgres. To pass a day, I moved `expires_at` back by SQL.
- README.md's examples, and odd titles, names, cards, dates, numbers, queries and pages of a list.
- Strangers, the wrong kind of token, an `Idempotency-Key` that's repeated or shared, and `ADMIN_NAME` set to a student's name.
- About 26,000 random sends, releases, taps, recalls, pickups, reports, cancels, grants, changes of copies and new keys, from 14 callers on two copies, while jobs expired and one copy was killed every 12 s. The totals added up, each job and grant was saved once, each begun job kept one printer and one hold, and nothing got a 5xx.
- A user's 5,000 jobs, sent, recalled, tapped and left to expire, and recalls of up to 120,000 jobs.

### Bug: one user's jobs make everyone's expire minutes late
**Input.**
1. Ida, who is staff with 1,000,000 pages, sends 5,000 jobs of one page, four at a time. That takes about 3 minutes. Nobody picks them up.
2. Two minutes after Ida's first, Kay sends two jobs of 50 pages to a printer, which holds all 100 of hers.
3. A day passes. A minute after Kay's `expires_at`, she sends a job of one page. Her printer then picks up her first job, and reports 50 pages.

**The right answer.** By rule 8 in NOTES.md, Kay's jobs have expired with a full refund. So her new job gets 201, the pickup gets 409 `not_wanted`, and she has used nothing. Ida's jobs should take seconds of work, as a recall of all 5,000 takes under 2 s.

**What it did.** Kay's job was still `queued`, with its `expires_at` in the past. Her new job got 409 `over_quota`. The pickup got 200 and another 24 hours, and she was charged 50 pages. Her other job expired 102 s late, and Ida's took 280 s in all. That run added Ida's jobs by SQL. In one that sent them through the API, they took over 6 minutes, and another user's jobs expired 95 s and 236 s late.

### For the owner to decide
I saw each of these. They follow README.md and NOTES.md, or look deliberate, but could hurt someone.
1. **Should a second pickup succeed?** A job with 40 of its 150 pages reported got 200 again. README.md says to read the list from its start and to print if the pickup succeeds, and the list includes `printing` jobs. A printer that follows that after a restart would print those pages again. Nothing tells it to go on from `printed`.
2. **Should a repeated tap release newer jobs?** A tap was retried under its `Idempotency-Key` after the user had sent another waiting job, and that job was queued too. So a late retry can print a private document after its user has walked away.
3. **Should pages that a printer can no longer report be free?** A printer was deleted after reporting 40 of 150 pages, and its final report got 401. The help desk's cancel only made the job `cancelling`, so all 150 stay held until it expires, and only 40 will be charged. Likewise, a report of 500 pages for a job of one was charged as one.
4. **May an admin raise their own quota?** Rule 13 only stops a direct grant. With no password, an admin made themselves `staff` before their first job, and went from the students' quota to the staff's. They also enrolled a user, put it on the help desk, used its code, and granted themselves 1,000,000 pages from it.
5. **Should an ended term's pages be spendable?** A job of one page, sent before its term ended, was raised to 100 copies afterward. A grant for that term got 409 `term_ended`, so the help desk can't help someone whose extra copies don't fit there.
6. **Should a large recall hold up other people?** During a recall of 20,000 jobs, 16 sends to that printer waited, and an unrelated user's `GET /quota` took 4.4 s. A recall of 80,000 took 22 s, and one of 120,000 got 503 after 30 s.
7. **Does rule 10 cover the help desk?** Each repeat of a one-page grant adds a row that's kept for good. I made over 1,000 for five users, and only a quota's limit of 1,000,000,000 pages would stop them.

## 2027-01-07, of a1d6236

A second look at the same code, where the first review didn't go. I found one more bug, which is minor too. No page was lost or counted twice.

### What I tried
All of it ran on the real server and Postgres. To pass a day, I moved `expires_at` by SQL.
- About 32,000 requests on two copies, each retried until it succeeded, while Postgres crashed, its connections were cut and one copy was frozen, four times each. Every refund and total matched what the callers had sent, and a job still expired afterward.
- Upgrading data from the builds of 5496bb2 and cd1673d, going back one build, and retrying a send across each of those. The oldest build then refused to start, as README.md says.
- 30,000 users with 936,000 jobs. Each request that I timed took about 10 ms or less, paging listed each user once, and 30,000 users' jobs that came due together expired in 23 s.
- Replacing a key, deleting a printer, stopping a card, and disabling, demoting or giving a code to a user, while 24 callers kept using it. Each took under a second.
- Codes that were replaced, used twice or outlived a disabling, retried enrolments and keys, other spellings of one's own id, repeated logins, searches for names in other scripts, and odd edits to terms.
- README.md's steps for an admin who leaves and for lost passwords, and a quota, a hold and a report of 1,000,000,000 pages.

### Bug: repeating a request keeps a job from expiring
**Input.**
1. Ann, a student with 100 pages, sends a job of 10 pages to a printer. Nobody picks it up.
2. From just before its `expires_at`, she keeps sending `PATCH /jobs/:id` with `{"copies": 1}`, the number that it already has, on 16 connections. That's within her limit of 32.
3. Eight minutes after its `expires_at`, the printer picks it up.

**The right answer.** By rule 8 in NOTES.md, only a pickup or a new page gives a job longer than 24 hours, and the ticket says that this request changes nothing. So the job is `expired` with a refund of 10, and the pickup gets 409 `not_wanted`.

**What it did.** The job stayed open, with its 10 pages held, for all eight minutes. The pickup got 200 and another 24 hours. This isn't the first review's backlog: only two other jobs were due, one of them Ann's, and both expired within a second.

Eight connections also held a job, for the 40 s that I tried, and four for only a second. A printer can do it too, against rule 7. While it repeated a report of the same one page on 24 connections, its job stayed `printing` and kept the user's whole hold, for the two minutes that I tried. That job expired once the reports stopped.

### For the owner to decide
I saw each of these. They follow README.md and NOTES.md, but could hurt someone. The numbers go on from the first review's.

8. **Should an admin who has left keep a way in?** With no password, an admin set a student's card to one that they held. They also gave a help desk user a code, and used it themselves. After they were demoted and disabled, the card still released the student's next job, and the help desk account still listed the student's jobs and granted 1,000,000 pages. `GET /users` showed nothing odd about either. README.md's steps for an admin who leaves, or whose password is stolen, cover neither cards nor codes that were already used.
9. **Should a slip in a term or a grant be final?** Next year's term was added with 10 pages for students. After one help desk grant of one page in it, deleting it got 409, so its pages can't be corrected, though it hasn't begun. Nor can a mistaken grant of 1,000,000 pages be taken back.
10. **Should disabling a user stop their queued jobs?** A disabled user's job of 90 pages was picked up and charged in full. If the account was disabled because it was stolen, its owner pays for the thief's jobs unless the help desk cancels each one.
11. **Should pages that are reported after an expiry leave no trace?** A job of 20 pages was picked up, and expired while its printer was silent. Its final report of 20 got 200, and it still shows 0 printed, an overrun of 0 and a refund of 20. SPEC.md asks for that, but nobody can then tell from the jobs how many pages an offline printer gave away.
