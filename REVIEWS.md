# Reviews

## 2027-01-07, of e8576cd

I found one bug, which is minor. No page was lost or counted twice, and nobody reached what wasn't theirs.

### What I tried
All of it ran on the real server and Postgres. To pass a day, I moved `expires_at` back by SQL.
- README.md's examples, and odd titles, names, cards, dates, numbers, queries and pages of a list.
- Strangers, the wrong kind of token, an `Idempotency-Key` that's repeated or shared, and `ADMIN_NAME` set to a student's name.
- About 26,000 random sends, releases, taps, recalls, pickups, reports, cancels, grants, changes of copies and new keys, from 14 callers on two copies, while jobs expired and one copy was killed every 12 s. The totals added up, each job and grant was saved once, each begun job kept one printer and one hold, and nothing got a 5xx.
- A user's 5,000 jobs, sent, recalled, tapped and left to expire, and recalls of up to 120,000 jobs.

### Bug: one user's jobs make everyone's expire minutes late
**Input.**
1. Ida, who is staff with 1,000,000 pages, sends 5,000 jobs of one page, four at a time. That takes about 3 minutes. Nobody picks them up.
2. Two minutes after Ida's first, Kay sends two jobs of 50 pages to a printer, which holds all 100 of hers.
3. A day passes. A minute after Kay's `expires_at`, she sends a job of one page. Her printer then picks up her first job, and reports 50 pages.

**The right answer.** By rule 8 in NOTES.md, Kay's jobs have expired with a full refund. So her new job gets 201, the pickup gets 409 `not_wanted`, and she has used nothing. Ida's jobs should take seconds of work, as a recall of all 5,000 takes under 2 s.

**What it did.** Kay's job was still `queued`, with its `expires_at` in the past. Her new job got 409 `over_quota`. The pickup got 200 and another 24 hours, and she was charged 50 pages. Her other job expired 102 s late, and Ida's took 280 s in all. That run added Ida's jobs by SQL. In one that sent them through the API, they took over 6 minutes, and another user's jobs expired 95 s and 236 s late.

### For the owner to decide
I saw each of these. They follow README.md and NOTES.md, or look deliberate, but could hurt someone.
1. **Should a second pickup succeed?** A job with 40 of its 150 pages reported got 200 again. README.md says to read the list from its start and to print if the pickup succeeds, and the list includes `printing` jobs. A printer that follows that after a restart would print those pages again. Nothing tells it to go on from `printed`.
2. **Should a repeated tap release newer jobs?** A tap was retried under its `Idempotency-Key` after the user had sent another waiting job, and that job was queued too. So a late retry can print a private document after its user has walked away.
3. **Should pages that a printer can no longer report be free?** A printer was deleted after reporting 40 of 150 pages, and its final report got 401. The help desk's cancel only made the job `cancelling`, so all 150 stay held until it expires, and only 40 will be charged. Likewise, a report of 500 pages for a job of one was charged as one.
4. **May an admin raise their own quota?** Rule 13 only stops a direct grant. With no password, an admin made themselves `staff` before their first job, and went from the students' quota to the staff's. They also enrolled a user, put it on the help desk, used its code, and granted themselves 1,000,000 pages from it.
5. **Should an ended term's pages be spendable?** A job of one page, sent before its term ended, was raised to 100 copies afterward. A grant for that term got 409 `term_ended`, so the help desk can't help someone whose extra copies don't fit there.
6. **Should a large recall hold up other people?** During a recall of 20,000 jobs, 16 sends to that printer waited, and an unrelated user's `GET /quota` took 4.4 s. A recall of 80,000 took 22 s, and one of 120,000 got 503 after 30 s.
7. **Does rule 10 cover the help desk?** Each repeat of a one-page grant adds a row that's kept for good. I made over 1,000 for five users, and only a quota's limit of 1,000,000,000 pages would stop them.
