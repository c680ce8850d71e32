# Notes

## Open questions
- **When is a job cancelled, if its printer has already begun?** A refund at once would give away the pages that are out but not yet reported, since a report for a cancelled job changes nothing. So such a job is `cancelling`, and still open, until the printer's last report. A job that's still queued is cancelled at once.
- **What if a printer reports more pages than the job holds?** Charging them would make the refund negative, and could pass the quota, and refusing the report would leave a printed job unpaid. So the job costs its whole hold, and the rest is recorded as its `overrun` and isn't charged. The page count is the sender's word, since this service never sees the document, so a printer should stop at the hold.
- **How long may a job wait for its printer?** The spec gives no time. It's 24 hours, and the same for a printer that picks a job up and then reports no new page.
- **Do students and staff get the same quota?** Each term has a number for each.

## Rules that must always hold
1. The pages I've used plus the pages held for me never exceed my quota, even if I send two jobs at once.
2. When my job ends, I get back exactly its held pages minus the pages printed. That's never negative, and I pay for no page that wasn't reported.
3. My held total is always the sum of the holds of my open jobs.
4. Once my job is finished or cancelled, no printer's report changes it or my quota.
5. My quota only ever grows, and only by what the help desk grants.
6. Only I and the help desk can see my quota or cancel my jobs, and only the printer that I chose can report on one.
7. My pages aren't held for ever by a job that no printer is working on.
