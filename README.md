# Print job page quotas

This is an HTTP service that keeps a university's printing within each user's page quota for the term. Sending a job holds its pages × copies at once, so two jobs can't squeeze into the same pages. Printers report what came out, and when a job ends, its unprinted pages go back to the user. The help desk can grant extra pages. The service keeps its counts in Postgres, and never sees the documents.

## Try it

You need Stet, Postgres 14 or later, curl and jq. This starts the service on port 8080, with a development database and a first admin:

    ADMIN_NAME=root ADMIN_PASSWORD='choose a long one' stet run

In another terminal, set up a term, a printer and a student called Ann. She then sends a job of 20 pages, which jams after 7. The ids are those of a new database, and each comment shows part of a reply.

```sh
call() { curl -s "127.0.0.1:8080$2" -H "Authorization: Bearer $1" ${3:+--json "$3"}; }
log_in() { curl -s 127.0.0.1:8080/login --json "$1" | jq -r .token; }

admin=$(log_in '{"name": "root", "password": "choose a long one"}')
call $admin /terms '{"name": "Trial", "starts_at": "2027-01-01T00:00:00Z",
  "ends_at": "2037-01-01T00:00:00Z", "student_pages": 100, "staff_pages": 500}'
call $admin /printers '{"name": "Library"}'
printer=$(call $admin /printers/1/key '{"password": "choose a long one"}' | jq -r .key)
code=$(call $admin /users '{"name": "ann", "kind": "student"}' | jq -r .code)
curl -s 127.0.0.1:8080/password --json '{"code": "'$code'", "password": "a secret of ann"}'
ann=$(log_in '{"name": "ann", "password": "a secret of ann"}')

call $ann /jobs '{"printer_id": 1, "title": "Essay", "pages": 10, "copies": 2}'  # "hold":20
call $printer /printer/jobs/1/pickup '{}'
call $printer /printer/jobs/1/report '{"printed": 7, "is_final": true}'          # "refund":13
call $ann /quota                                       # "used":7,"held":0,"available":93
```

Ann can also send a job with no printer. It waits until she releases it at one, by a request or by tapping her card:

```sh
call $ann /jobs '{"title": "Marks", "pages": 2}'          # "printer_id":null, "state":"waiting"
call $ann /jobs/2/release '{"printer_id": 1}'             # "printer_id":1, "state":"queued"

id=$(call $admin '/users?name=ann' | jq -r '.items[0].id')
curl -s -X PATCH 127.0.0.1:8080/users/$id -H "Authorization: Bearer $admin" --json '{"card": "A-1001"}'
call $ann /jobs '{"title": "Letter", "pages": 1}'
call $printer /printer/release '{"card": "A-1001"}'       # {"released":1}
```

Until a printer begins a job, she can change its copies, and it keeps its place:

```sh
curl -s -X PATCH 127.0.0.1:8080/jobs/2 -H "Authorization: Bearer $ann" --json '{"copies": 3}'  # "hold":6
```

## The life of a job

A job is `waiting` while it has no printer, `queued` once it has one, and `printing` once that printer has picked it up. Cancelling a waiting or queued job ends it at once. Cancelling a printing one makes it `cancelling` until the printer's last report. In those four states a job is open, and keeps its whole hold.

A job that has ended pays for the pages that were reported, and shows its `refund`. It's in one of these states:

| State | Why it ended |
|-|-|
| `completed` | Every page came out. |
| `stopped` | The printer's final report came short, as after a jam. |
| `cancelled` | It was cancelled before its last page. |
| `expired` | It wasn't picked up within 24 hours of its sending, or its printer reported no new page for as long. |

From its `expires_at`, every change treats a job as `expired`, or as `cancelled` if it was `cancelling`, however busy the service is. A request for it gets the answer for an ended job, and a tap or a recall neither moves nor counts it. Its refund is available for a new job or more copies in its term.

## What's proved, and what's only tested

The rules for counting pages are proved. Locking and saving, the clock, who may call a route and what it replies are only tested. `stet prove` checks the proofs, and `stet test --scripts` runs the tests.

### Proved

If a user's quota and jobs for a term keep these rules, they still do after any change that a route or the timer makes. Each change begins by ending exactly the overdue jobs, which counts here as a step of its own.

- The pages used plus the pages held never exceed the quota. The held total is the sum of the open jobs' holds, and the used total is the sum of the ended jobs' printed pages.
- A job's hold is its pages × copies, and it's never charged more, so no refund is negative.
- A job that has ended never changes. One that's begun keeps its printer, copies and hold, and never waits or is queued again.
- Moving a job leaves the quota, its hold and its time to expire as they were. Changing its copies and hold leaves the rest of the job, the pages used and the other jobs as they were.
- An open job is due to expire 24 hours after it was sent, was picked up or last had a new page, and never expires sooner. From then, any change that's saved leaves it ended, with no more pages charged and none held.
- Once a first job or grant has fixed a quota, it never shrinks, and grows only by its recorded grants.

As long as those rules hold, it's also proved that:

- A job for a known printer, or for none, in a running term is accepted exactly if its pages fit, and the user has sent fewer than 5,000 that term.
- When a job ends, its user gets back exactly its hold minus its printed pages.
- A release to a known printer queues any `waiting` or `queued` job there. For one that's already `printing` there, it succeeds and changes nothing. A recall takes a job exactly if it's `queued`.
- A change of copies succeeds exactly if the job is `waiting` or `queued` and the extra pages are available, so fewer copies always fit. Asking for the number that it already has changes nothing.
- A pickup succeeds exactly if the job is `queued` or `printing` at the printer that asks.
- A report succeeds exactly if the job is at the printer that asks, or ended there. For an ended job, it changes nothing. For an open one, it raises the printed pages to its number, up to the hold, and never lowers them. It ends the job exactly if it's final or reaches the hold.
- The route for grants never asks to change its caller's own quota. The routes for releasing a job and changing its copies never ask to change anyone's job but their caller's.

### Checked at run time

The server checks the totals before each save. Postgres also refuses any commit, whoever makes it, that goes over a quota, has totals that aren't the sums of their rows, or charges a job more than its hold. Nor does it let anyone change an ended job, a grant or a starting quota, or a begun job's printer or copies. src/database.stet has all of its rules.

### Only tested

The proofs are about one user's quota and jobs for one term, in memory, and go by the time that a change is given. The tests cover the rest, by running the real service on Postgres:

- **Each route takes the right step,** with the right user, term, job, printer, numbers and time. Its replies are compared with a plain model, which also says which jobs a tap or a recall moves, and which starting quota a user gets.
- **Requests that arrive together end as if they had taken turns.** Sends, cancels, pickups, reports, grants, releases, taps, recalls and changes of copies each race with other requests. Two real servers also race on one database.
- **A change reads the time once its quota is locked, and overdue jobs end on time.** Requests meet an overdue job before the timer does, and as it comes due. Jobs also expire among another user's 5,000, and under repeated requests. slow/backlog.sh, which you run by hand, spreads those 5,000 over three minutes.
- **A failure or a retry counts no page twice.** A send, a grant, a cancel, a pickup, a final report, a tap, a recall, a change of copies and an expiry each run under simulated faults. Several faults at once are only sampled, and Postgres itself is never crashed.
- **Users and printers are kept apart.** Every route is tried as someone else, and the replies are compared for anything that depends on another user's pages. How long a reply takes isn't compared.
- **A stopped card or a remembered tap releases nothing,** and no reply shows a card.
- **Nobody is locked out for good.** One admin is left when admins remove each other at once, and a step that needs a password changes nothing without it. A new password ends every earlier session. The steps for an admin who leaves stop a card that they set, and take back an account whose code they used.
- **One caller can't crowd out the rest, or fill the database.** The tests reach the limits on open requests, jobs and remembered taps, and count the rows that other requests store.

## Routes

Bodies are JSON, and callers send a bearer token. An admin may do all that the help desk does, and both are users too. A list takes `limit` and `after`, which is the last page's `next`.

| Who | Route | Body or query |
|-|-|-|
| Anyone | `POST /login` | `name`, `password` |
| | `POST /password` | `code` from an admin, `password` |
| | `GET /healthz` | |
| A user | `GET /quota` | `?term_id=`, or else the running term |
| | `POST /jobs` | `printer_id` (left out or null to wait), `title`, `pages`, `copies` (1 if left out). It's 409 `over_quota` if they don't fit |
| | `POST /jobs/:id/release` | `printer_id`. Queues their own waiting or queued job there. It's 409 `begun` or `ended` if it's too late |
| | `PATCH /jobs/:id` | `copies`, from 1 to 1,000,000, for their own waiting or queued job. Its hold follows, in the term in which it was sent. It's 409 `over_quota` if the extra pages don't fit, and `begun` or `ended` if it's too late |
| | `GET /jobs` | `?state=`, for only the jobs in that state |
| | `GET /jobs/:id`, `POST /jobs/:id/cancel` | |
| | `POST /password/change` | `password`, `new_password`. All of their sessions end, and the reply has a new `token` |
| | `GET /grants`, `GET /terms`, `GET /printers`, `POST /logout` | |
| A printer | `GET /printer`, `GET /printer/jobs` | The list has its open jobs, oldest first |
| | `POST /printer/jobs/:id/pickup` | Print only if this succeeds, and go on from its `printed` |
| | `POST /printer/jobs/:id/report` | `printed`, the job's count so far over all copies, and `is_final` if no more will come out |
| | `POST /printer/release` | `card`. Queues that user's waiting jobs here, and `released` is their number |
| | `POST /printer/recall` | Makes its queued jobs wait, and `recalled` is their number |
| The help desk | `GET /users` | `?name=`, any part of one. Each user has their `id`, `name`, `kind`, `role`, `disabled` and `has_card` |
| | `GET /users/:id/quota`, `/jobs` and `/grants` | The jobs take `?state=`. It can also see or cancel any job by its id |
| | `POST /printers/:id/recall` | The same as that printer's own recall |
| | `POST /users/:id/grants` | `pages`, `reason`, and `term_id` if it isn't the running term. A grant to oneself gets 403 `own_grant` |
| An admin | `POST /users` | `name`, `kind` (`student` or `staff`), and `card` if they have one. The reply has their `code` |
| | `PATCH /users/:id` | Any of `kind`, `card` (null to remove it, and 409 `card_taken` if it's someone else's), `role` (`user`, `help_desk` or `admin`) and `disabled`. Making an admin, or changing another admin's `role` or `disabled`, needs the caller's own `password` too. Nobody can change those two for themselves |
| | `POST /users/:id/code` | Ends a forgotten password, and gives a new `code`. For another admin, it needs the caller's own `password`. It's refused for oneself, or a disabled user |
| | `POST /terms` | `name`, `starts_at`, `ends_at`, `student_pages`, `staff_pages` |
| | `PATCH /terms/:id`, `DELETE /terms/:id` | Only the name and the dates can change |
| | `POST /printers`, `DELETE /printers/:id` | `name`. Deleting one recalls its jobs |
| | `POST /printers/:id/key` | The admin's `password`. The printer's old key stops working |

To retry a job or a grant safely, send an `Idempotency-Key` header, which is remembered for a day. A tap takes one too, as the next section says.

A release isn't remembered, even under a key. **Don't retry `POST /jobs/:id/release` once the user may have left,** since a late retry queues the job again after a recall, and it would then print with nobody there.

## Connecting a printer

**A printer has to stop at the job's `hold`,** counting every copy, however long the document turns out to be. The page count is the sender's word, since this service never sees the document, and pages beyond the hold aren't charged. So on a printer that doesn't stop, a job sent as one page prints any number for the price of one.

It should also report as it goes, and stop once a reply shows that the job is `cancelling` or has ended. A `cancelling` job still needs its final report. Pages that are reported after a job has ended aren't charged, and a job expires after 24 hours without a new page.

**Print a job only once its pickup has succeeded.** Until then it can be moved or recalled, even if it was just listed, and the pickup gets 404. A released job takes its place in the order of sending, which may be ahead of those already seen, so read the list from its start each time.

**Take `copies` and `hold` from the pickup's reply,** since the list may be out of date. A user can change a job's copies until its pickup, and never after.

**Go on from the pickup's `printed`, and count on from there.** A job that's been begun stays in the list, and a second pickup succeeds, as after a restart. If that shows 40 of 150, start at page 41, and report it as 41. Starting again would print those pages twice, and counting from 0 would leave pages uncharged.

**When someone taps their card, send `POST /printer/release`** with the `card`, spelled exactly as the admin entered it, down to its case and spaces. Their waiting jobs join the printer's list, and `released` says how many, which may be 0. Jobs that they've queued elsewhere stay there. An unknown card, or a disabled user's, gets 404 `unknown_card`. Don't log or keep cards, since a copy of one releases its user's jobs too.

**Send a new `Idempotency-Key` with each tap,** and the same one with its retries. A repeat of a successful tap then gets the first reply and releases nothing, and another card under that key gets 409 `key_reused`. That lasts for a day, and only for the printer's latest 100 successful taps that had keys. After that, a repeat is a new tap. A tap that's refused, or has no key, isn't remembered. **Don't retry once the user may have left,** since the first try may never have arrived, and the retry would then release their jobs with nobody there.

**After a jam, send the job's final report,** which refunds its unprinted pages. Then send `POST /printer/recall`, so that the jobs behind it are `waiting`, and can be released at another printer. A recall leaves any job that was picked up, so pick up one at a time. It doesn't stop new jobs from arriving, so repeat it while the jam lasts. If the printer can't, the help desk can.

## For admins

**Admins and printers are trusted with everyone's waiting jobs.** Setting a card needs no password, so an admin can give anyone a card that the admin holds. A printer's taps aren't limited, so it can guess at cards. And a recall, which has 30 seconds, makes all of a printer's queued jobs wait, where a card can release them.

**Admins and the help desk are trusted with quotas and storage too.** An admin may change their own `kind`, and so their starting quota. No user or printer can fill the database by repeating a request, but that doesn't cover what only those two roles can do, such as making grants.

### When an admin leaves

Another admin takes these steps, sending their own `password` with the first two:

1. `PATCH /users/:id` with `"role": "user"`, and `"disabled": true` unless they're to go on printing.
2. `POST /printers/:id/key` for each printer whose key they made or saw, and put the new key in the printer. The old keys work until then.
3. Look through `GET /users` for accounts and roles that shouldn't be there. Grants that they made stay.
4. Give a new code to anyone who hasn't used one that they handed out, since it works for a week, for whoever has it.
5. Watch for passwords and cards that stop working. **Nothing records who set a card or used a code.** They may have given someone a card that they hold, which still releases that user's jobs, or used someone's code themselves, and so still have that account and its role.

If in doubt, go on to these:

6. Give everyone with a role a new code, admins first, and hand it over in person. That ends their passwords and sessions. Give one to anyone who's disabled as soon as they're enabled. You can't give one to yourself, so change your own password.
7. Take steps 2 to 4 again, for whatever they could have done from those accounts.
8. Set the cards again, from the university's own records. First remove every card with `"card": null`, since one may be on the wrong account, or on one that should have none.

If an admin's password is stolen and they're staying, give them a code in place of step 1. That ends the password and the thief's sessions. Disabling them isn't enough, since the password works again once they're enabled.

**Whoever's account is stolen, its open jobs need cancelling.** Neither a code nor disabling it stops them, so its owner would pay for the thief's jobs. The help desk can list them with `GET /users/:id/jobs`, and cancel each.

### If every admin's password is lost

Start a copy with an `ADMIN_NAME` that has never been used, and a new `ADMIN_PASSWORD`. That adds an admin, who can give each of the others a code. One of them can then disable the spare. A name that has been used before does nothing, so these settings never reset a password, or bring back an admin who was removed.

## Deploying, upgrading, limits and timings

### Deploying

`stet release` builds the service into out/. That runs on the database that `DATABASE_URL` names, and any number of copies can share it. `HOST`, `PORT` and `HOSTS` say where it listens and which names it answers to.

### Upgrading

Builds from before jobs could wait can't read a waiting one, so stop those copies before you start this one. They won't start again once it has migrated the database. Replace any copies from before taps were remembered too, since they let an overdue job be printed.

### Limits

- A user can send 5,000 jobs in a term, counting cancelled ones.
- A job's pages, its copies, a grant and a term's starting quota can each be up to 1,000,000, and a whole quota up to 1,000,000,000.
- A title or a reason has 1 to 200 characters, and a card 1 to 64. A page of a list has up to 100 items.
- Each printer's latest 100 successful taps that had keys are remembered, for a day.
- A tap or a recall moves all of its jobs or none, and has 30 seconds. Jobs that are sent to a printer wait for its recall to finish.
- Each copy lets one user, over all of their sessions, or one printer have 32 requests open at once. The next gets 429, and changes nothing.
- Nobody else is refused for that, but a copy has only 16 database connections, so others may wait for one. `SQL_POOL=40` leaves some over, if Postgres's `max_connections` has room for that many for every copy.

### Timings

Jobs, lists and quotas show an expiry within 10 seconds, even if one user's 5,000 jobs come due, or someone keeps repeating a request. **They can lag further when thousands of users' jobs come due together.** On two copies, it took about 3 s for 3,000 users, and 30 to 50 s for 30,000. The users whose jobs a large recall is moving also wait for that to finish.

A tap or a recall took about 2 s for one user's 5,000 jobs, and a recall about 7 s for 6,000 jobs of 3,000 users.

While one user with 5,000 jobs flooded a copy, other people's requests took about 150 ms with 16 connections, and under 10 ms with 40.

Postgres's check of the sums adds about 1.5 ms to a write, and about 8 ms in a term of 5,000 jobs.
