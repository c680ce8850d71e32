# Print job page quotas

An HTTP service on Postgres that holds print jobs against each user's page quota for the term. Sending a job holds pages × copies at once. It goes to a named printer, or waits until its user releases it at any printer, by a request or by their card. Until a printer begins it, they can change its copies. Printers report what came out, and when a job ends, its unprinted pages go back to the user. The help desk can grant extra pages. The service counts pages, and never sees the documents.

## Running it

It needs Postgres 14 or later to be installed. This serves it on port 8080, with a development database and a first admin:

    ADMIN_NAME=root ADMIN_PASSWORD='choose a long one' stet run

`stet release` builds it into out/. That runs on the database that `DATABASE_URL` names, and any number of copies can share it. `HOST`, `PORT` and `HOSTS` say where it listens and which names it answers to.

Builds from before jobs could wait can't read a waiting one. So stop those copies before you start this one. They won't start again once it has migrated the database. Replace any other older copies too, since they let an overdue job be printed, and don't remember taps.

Each copy lets one user, or one printer, have 32 requests open at once, and answers the next with 429. Nobody else is refused for that, but a copy has only 16 database connections, so others may wait for one. `SQL_POOL=40` leaves some over, if Postgres's `max_connections` has room for that many for every copy. While one user with 5,000 jobs flooded a copy, other people's requests took about 150 ms with 16, and under 10 ms with 40.

With curl and jq, set up a term, a printer and a student, and then print a job that jams:

```sh
call() { curl -s "127.0.0.1:8080$2" -H "Authorization: Bearer $1" ${3:+--json "$3"}; }
log_in() { curl -s 127.0.0.1:8080/login --json "$1" | jq -r .token; }

admin=$(log_in '{"name": "root", "password": "choose a long one"}')
call $admin /terms '{"name": "Trial", "starts_at": "2027-01-01T00:00:00Z",
  "ends_at": "2037-01-01T00:00:00Z", "student_pages": 100, "staff_pages": 500}'
call $admin /printers '{"name": "Library"}'
printer=$(call $admin /printers/1/key '{"password": "choose a long one"}' | jq -r .key)
code=$(call $admin /users '{"name": "ann", "kind": "student"}' | jq -r .code)
curl -s 127.0.0.1:8080/password --json '{"code": "'$code'", "password": "a secret of ann"}'
ann=$(log_in '{"name": "ann", "password": "a secret of ann"}')

call $ann /jobs '{"printer_id": 1, "title": "Essay", "pages": 10, "copies": 2}'  # "hold":20
call $printer /printer/jobs/1/pickup '{}'
call $printer /printer/jobs/1/report '{"printed": 7, "is_final": true}'          # "refund":13
call $ann /quota                                       # "used":7,"held":0,"available":93
```

Ann can also send jobs with no printer, and release them once she's standing at one:

```sh
call $ann /jobs '{"title": "Marks", "pages": 2}'          # "printer_id":null, "state":"waiting"
call $ann /jobs/2/release '{"printer_id": 1}'             # "printer_id":1, "state":"queued"

id=$(call $admin '/users?name=ann' | jq -r '.items[0].id')
curl -s -X PATCH 127.0.0.1:8080/users/$id -H "Authorization: Bearer $admin" --json '{"card": "A-1001"}'
call $ann /jobs '{"title": "Letter", "pages": 1}'
call $printer /printer/release '{"card": "A-1001"}'       # {"released":1}
```

Until a printer begins a job, she can change its copies, and it keeps its place:

```sh
curl -s -X PATCH 127.0.0.1:8080/jobs/2 -H "Authorization: Bearer $ann" --json '{"copies": 3}'  # "hold":6
```

**Admins and printers are trusted with everyone's waiting jobs.** Setting a card needs no password, so an admin can give anyone a card that the admin holds. A printer's taps aren't limited, so it can guess at cards. And a recall, which has 30 seconds, makes all of a printer's queued jobs wait, where a card can release them.

**Admins and the help desk are trusted with quotas and storage too.** An admin may change their own `kind`, and so their starting quota. No user or printer can fill the database by repeating a request, but that doesn't cover what only those two roles can do, such as making grants.

### Connecting a printer

**A printer has to stop at the job's `hold`,** counting every copy, however long the document turns out to be. The page count is the sender's word, since this service never sees the document, and pages beyond the hold aren't charged. So on a printer that doesn't stop, a job sent as one page prints any number for the price of one.

It should also report as it goes, and stop once a reply shows that the job is `cancelling` or has ended. Pages that are reported after a job has ended aren't charged, and a job expires after 24 hours without a new page.

**Print a job only once its pickup has succeeded.** Until then it can be moved or recalled, even if it was just listed, and the pickup gets 404. A released job takes its place in the order of sending, which may be ahead of those already seen, so read the list from its start each time.

**Take `copies` and `hold` from the pickup's reply,** since the list may be out of date. A user can change a job's copies until its pickup, and never after.

**Go on from the pickup's `printed`, and count on from there.** A job that's been begun stays in the list, and a second pickup succeeds, as after a restart. If that shows 40 of 150, start at page 41, and report it as 41. Starting again would print those pages twice, and counting from 0 would leave pages uncharged.

**Cards.** When someone taps, send `POST /printer/release` with the `card`, spelled exactly as the admin entered it, down to its case and spaces. Their waiting jobs join the printer's list, and `released` says how many, which may be 0. Jobs that they've queued elsewhere stay there. An unknown card, or a disabled user's, gets 404 `unknown_card`. Don't log or keep cards, since a copy of one releases its user's jobs too.

**Retrying a tap.** Send a new `Idempotency-Key` with each tap, and the same one with its retries. A repeat of a successful tap then gets the first reply and releases nothing, and another card under that key gets 409 `key_reused`. That lasts for a day, and only for the printer's latest 100 successful taps that had keys. After that, a repeat is a new tap. A tap that's refused, or has no key, isn't remembered. **Don't retry once the user may have left,** since the first try may never have arrived, and the retry would then release their jobs with nobody there.

**Jams.** Send the final report for the job that jammed, which refunds its unprinted pages. Then send `POST /printer/recall`, so that the jobs behind it are `waiting`, and can be released at another printer. A recall leaves any job that was picked up, so pick up one at a time. It doesn't stop new jobs from arriving, so repeat it while the jam lasts. If the printer can't, the help desk can.

### When an admin leaves

Another admin takes these steps, sending their own `password` with the first two:

1. `PATCH /users/:id` with `"role": "user"`, and `"disabled": true` unless they're to go on printing.
2. `POST /printers/:id/key` for each printer whose key they made or saw, and put the new key in the printer. The old keys work until then.
3. Look through `GET /users` for accounts and roles that shouldn't be there. Grants that they made stay.
4. Give a new code to anyone who hasn't used one that they handed out, since it works for a week, for whoever has it.
5. Watch for passwords and cards that stop working. **Nothing records who set a card or used a code.** They may have given someone a card that they hold, which still releases that user's jobs, or used someone's code themselves, and so still have that account and its role.

If in doubt, go on to these:

6. Give everyone with a role a new code, admins first, and hand it over in person. That ends their passwords and sessions. Give one to anyone who's disabled as soon as they're enabled. You can't give one to yourself, so change your own password.
7. Take steps 2 to 4 again, for whatever they could have done from those accounts.
8. Set the cards again, from the university's own records. First remove every card with `"card": null`, since one may be on the wrong account, or on one that should have none.

If an admin's password is stolen and they're staying, give them a code in place of step 1. That ends the password and the thief's sessions. Disabling them isn't enough, since the password works again once they're enabled.

**Whoever's account is stolen, its open jobs need cancelling.** Neither a code nor disabling it stops them, so its owner would pay for the thief's jobs. The help desk can list them with `GET /users/:id/jobs`, and cancel each.

### If every admin's password is lost

Start a copy with an `ADMIN_NAME` that has never been used, and a new `ADMIN_PASSWORD`. That adds an admin, who can give each of the others a code. One of them can then disable the spare. A name that has been used before does nothing, so these settings never reset a password, or bring back an admin who was removed.

## Routes

Bodies are JSON, and callers send a bearer token. An admin may do all that the help desk does, and both are users too. A list takes `limit` and `after`, which is the last page's `next`. To retry a job or a grant safely, send an `Idempotency-Key` header, which is remembered for a day. A tap takes one too, within the limits above.

| Who | Route | Body or query |
|-|-|-|
| Anyone | `POST /login` | `name`, `password` |
| | `POST /password` | `code` from an admin, `password` |
| | `GET /healthz` | |
| A user | `GET /quota` | `?term_id=`, or else the running term |
| | `POST /jobs` | `printer_id` (left out or null to wait), `title`, `pages`, `copies` (1 if left out). It's 409 `over_quota` if they don't fit |
| | `POST /jobs/:id/release` | `printer_id`. Queues their own waiting or queued job there. It's 409 `begun` or `ended` if it's too late |
| | `PATCH /jobs/:id` | `copies`, from 1 to 1,000,000, for their own waiting or queued job. Its hold follows, in the term in which it was sent. It's 409 `over_quota` if the extra pages don't fit, and `begun` or `ended` if it's too late |
| | `GET /jobs` | `?state=`, for only the jobs in that state |
| | `GET /jobs/:id`, `POST /jobs/:id/cancel` | |
| | `POST /password/change` | `password`, `new_password`. All of their sessions end, and the reply has a new `token` |
| | `GET /grants`, `GET /terms`, `GET /printers`, `POST /logout` | |
| A printer | `GET /printer`, `GET /printer/jobs` | The list has its open jobs, oldest first |
| | `POST /printer/jobs/:id/pickup` | Print only if this succeeds, and go on from its `printed` |
| | `POST /printer/jobs/:id/report` | `printed`, the job's count so far over all copies, and `is_final` if no more will come out |
| | `POST /printer/release` | `card`. Queues that user's waiting jobs here, and `released` is their number |
| | `POST /printer/recall` | Makes its queued jobs wait, and `recalled` is their number |
| The help desk | `GET /users` | `?name=`, any part of one. Each user has their `id`, `name`, `kind`, `role`, `disabled` and `has_card` |
| | `GET /users/:id/quota`, `/jobs` and `/grants` | The jobs take `?state=`. It can also see or cancel any job by its id |
| | `POST /printers/:id/recall` | The same as that printer's own recall |
| | `POST /users/:id/grants` | `pages`, `reason`, and `term_id` if it isn't the running term. A grant to oneself gets 403 `own_grant` |
| An admin | `POST /users` | `name`, `kind` (`student` or `staff`), and `card` if they have one. The reply has their `code` |
| | `PATCH /users/:id` | Any of `kind`, `card` (null to remove it, and 409 `card_taken` if it's someone else's), `role` (`user`, `help_desk` or `admin`) and `disabled`. Making an admin, or changing another admin's `role` or `disabled`, needs the caller's own `password` too. Nobody can change those two for themselves |
| | `POST /users/:id/code` | Ends a forgotten password, and gives a new `code`. For another admin, it needs the caller's own `password`. It's refused for oneself, or a disabled user |
| | `POST /terms` | `name`, `starts_at`, `ends_at`, `student_pages`, `staff_pages` |
| | `PATCH /terms/:id`, `DELETE /terms/:id` | Only the name and the dates can change |
| | `POST /printers`, `DELETE /printers/:id` | `name`. Deleting one recalls its jobs |
| | `POST /printers/:id/key` | The admin's `password`. The printer's old key stops working |

A job is open, and keeps its whole hold, while it's `waiting`, `queued`, `printing` or `cancelling`. A printer that sees `cancelling` in a reply should stop and send its final report. An ended job shows its `refund`, and is one of these:

| State | Why it ended |
|-|-|
| `completed` | Every page came out |
| `stopped` | The printer's final report came short, as after a jam |
| `cancelled` | It was cancelled before its last page |
| `expired` | It wasn't picked up within 24 hours of its sending, or its printer reported no new page for as long |

From its `expires_at`, every change treats a job as `expired`, or as `cancelled` if it was `cancelling`, however busy the service is. A request for it gets the answer for an ended job, a tap or a recall neither moves nor counts it, and its refund is available for a new job or more copies in its term.

Jobs, lists and quotas show that within 10 seconds, even if one user's 5,000 jobs come due, or someone keeps repeating a request. **They can lag further when thousands of users' jobs come due together.** On two copies, it took about 3 s for 3,000 users, and 30 to 50 s for 30,000. The users whose jobs a large recall is moving also wait for that to finish.

A tap or a recall moves all of its jobs or none, and has 30 seconds. It took about 2 s for one user's 5,000 jobs, and a recall about 7 s for 6,000 jobs of 3,000 users. Jobs that are sent to a printer wait for its recall to finish.

## What's proved, and what's tested

### Proved

If a user's quota and jobs for a term keep these rules, they still do after any change that a route or the timer makes. Each change begins by ending exactly the jobs that are overdue, which never fails, and counts here as a step of its own:
- The pages used plus the pages held never exceed the quota.
- The held total is the sum of the open jobs' holds, and the used total is the sum of the ended jobs' printed pages.
- A job's hold is its pages × copies, and it's never charged more, so no refund is negative.
- A job's pages never change. Its copies and hold change only while it's `waiting` or `queued`, and that leaves the rest of the job, the pages used and the other jobs as they were.
- A job that has ended never changes.
- A job starts as `waiting` or `queued`, and never goes back to either once it's begun or has ended.
- An open job is `waiting` exactly if it has no printer. A waiting job has to be queued before it's begun.
- A job changes printer only while it's `waiting` or `queued`, and that leaves its hold, its time to expire and the quota as they were.
- A `cancelling` job can only become `cancelled` or `completed`, and a job is `completed` exactly if all of its pages were counted.
- An open job is due to expire 24 hours after it was sent, was picked up or last had a new page. Nothing else moves that time, and no job becomes `expired` before it.
- From that time, any change that's saved leaves the job `expired`, or `cancelled` if it was `cancelling`, with its printer, copies and printed pages as they were and nothing held.
- Once a first job or grant has fixed a quota, it never shrinks, and grows only by its recorded grants.

As long as those rules hold, each step does this:
- A job for a known printer, or for none, in a running term is accepted exactly if its pages fit, and the user has sent fewer than 5,000 jobs that term.
- When a cancel, a report or an expiry ends a job, the user gets back exactly its hold minus its printed pages, and their other jobs don't change.
- A release to a known printer queues a `waiting` or `queued` job there, and changes nothing else. For a job that's already `printing` there, it succeeds and changes nothing. Any other is refused.
- A change of copies succeeds exactly if the job is `waiting` or `queued` and the extra pages are available. The held total moves by just the difference, and fewer copies always fit. A refusal changes nothing, and nor does asking for the number that the job already has.
- Recalling a job succeeds exactly if it's `queued`. The job is then `waiting` with no printer, and nothing else changes.
- A cancel ends a waiting or queued job at once. It makes a printing one `cancelling`, and refunds nothing yet.
- A pickup succeeds exactly if the job is `queued` or `printing` at the printer that asks, so a second pickup succeeds too. A report succeeds exactly if the job is at that printer, or ended there. If either is refused, nothing changes.
- A report for a job that has ended changes nothing. For an open job, it raises the printed pages to the number reported, up to the hold, and never lowers them.
- A report that reaches the hold ends the job as `completed`. A final one that falls short ends it as `stopped`, or as `cancelled` if it was `cancelling`. No other report ends it.

Three routes also have a proof of whose pages they ask to change:
- The route for grants never asks to change its caller's own quota. That it grants to anyone else is only tested.
- The routes for releasing a job and changing its copies never ask to change anyone's job but their caller's.

**What the proofs leave out.**
- **The clock and the timer.** The proofs go by the time that a change is given. That it's read once the quota is locked is only tested, and so is how soon a job that nobody changes shows as ended.
- **The database.** The proofs are about one user's quota and jobs for one term, in memory. Locking, loading and saving those is only tested, and so is what happens when two requests come at once.
- **The rest of each route.** Who may call it and what it replies are only tested. So is that it takes the right step, with the right user, term, job, printer, numbers and time, and which jobs a tap or a recall finds.

### Checked at run time

Postgres refuses any commit, whoever makes it, in which:
- used plus held is over the quota, or the held, used or granted total isn't the sum of its rows;
- a job's hold isn't its pages × copies, or it's charged more than that;
- an ended job, a grant or a starting quota is changed, or a job or a grant is deleted;
- an open job changes its user, term or pages, loses a printed page, or has no time to expire;
- a job's copies change once it's begun, or along with its state, printer or time to expire;
- a job that's begun changes printer or goes back to `waiting` or `queued`, or one that moves gets a new time to expire;
- a waiting job has a printer, another open job has none, or two users have one card.

Checking the sums adds about 1.5 ms to a write, and about 8 ms in a term of 5,000 jobs. The server also checks the totals before each save.

### Only tested

- **Routes and replies,** against a plain model with two users, two printers and two terms. That covers which jobs a tap, a recall or deleting a printer moves, which term and starting quota a user gets, jobs that outlast their term, their printer or their user's account, and that a job which is due does expire.
- **Locking.** Each pair of eight competing requests runs in several orders, and again with one held up just before its save. Each pair of eleven that move, begin, add or cancel a job runs with one held up, and five of those pairs in several orders too. Two taps of one card race each other. Three changes of copies each run just before and after one another and eight other requests, and one races a pickup in several orders. Reports and changes of copies race with expiry, and two real servers race on one database, where a printer is also deleted under a stream of jobs.
- **Overdue jobs.** Thirteen requests each meet an overdue job in each open state before the timer does, and again when it comes due while they wait their turn. On two real servers, jobs end on time among another user's 5,000, and under repeated changes of copies and reports. slow/backlog.sh, which the gate doesn't run, spreads those 5,000 over three minutes.
- **Failures and retries.** A send, a grant, a cancel, a pickup, a final report, a tap, a recall, a change of copies and an expiry each meet every single fault that the simulator offers. Several faults at once are only sampled, and Postgres itself is never crashed.
- **Access.** Every route is tried as another user and another printer, and their replies are compared for anything that depends on someone else's pages. How long a reply takes isn't compared.
- **Cards.** A card that's replaced or removed, or whose user is disabled, releases nothing, and stopping one waits for a tap that's under way. No reply shows a card.
- **Repeated taps.** That a remembered tap releases nothing is compared with the model, and tried while the first is still being saved, after a restart and on two real servers. Its limits of a day and 100 taps are tested too.
- **Accounts.** No two steps by an admin lock a user out for good, and nor does a promotion that races with another step. A change of password ends every earlier session, and can't get round a code that's given at the same moment.
- **Admins.** Each step that needs a password is tried with none, with a wrong one and on oneself, and changes nothing. One admin is left after each pair of a demotion, a disabling and a code at once, and after three admins each remove the next. The steps for an admin who leaves stop a card that they set, and take back an account whose code they used.
- **Open requests.** A user's or a printer's 33rd gets 429 and other callers' don't, whether the 32 are waiting for their bodies or to be saved.
- **Storage.** A send that's refused, a cancel, a pickup, a report, a release, a recall and a change of copies or of password add no row to any table. A successful tap that has a key adds one, up to 100 for each printer.
