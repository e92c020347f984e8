# Reviews

## 2027-01-07, again, of 45e1ed7
The code is the same as in the review below, so I looked where that didn't. Two bugs, both at 5,000 employees. I found no wrong pay, lost data or leak.

### Bugs
**1. Once a week is closed, entering about 15 months of earlier work stops every later closing, and no request gets it going again.**

*Input:* 5,000 employees work five shifts a week. Payroll closes the week of 2026-01-05, which is its first. The employer then enters its older timesheets: 1,625,000 shifts from 2024-10-07 to 2026-01-02, all approved. Payroll then closes the week of 2026-01-12. To save time I added the shifts by SQL, as pending and then approved, with every trigger and constraint on.

*Right answer:* 201 in about half a second, and that week's labor cost. NOTES.md says that weeks before the first closed one make no adjustments, and the pay report showed none. README.md gives 1.6 million shifts as a size that works. With the same shifts entered before the first closing, the two closings took 1.6 and 0.6 s.

*What it did:*
- `POST /closed-weeks` got **500**, "this needs more than a request's memory limit of 268435456 bytes", in four tries out of four. Neither a restart nor voiding one of those shifts helped. The week after it got `out_of_order`.
- A labor cost report that has the week of 2026-01-12 got **507**, "ask for less at a time", even for that week alone, and for the supervisor of one department too. The pay report still worked.
- With 1,300,000 such shifts the labor cost still worked, so nothing warns of it beforehand.

**2. After a backdated rule, each supervisor's labor cost takes as long as payroll's, and a few dozen at once hold up other callers.** This one is minor, and ends when the carrying week is closed.

*Input:* 5,000 employees in 50 departments, each with its own supervisor. Payroll sets another `daily_multiplier` for the last 52 closed weeks. Supervisors then ask for the labor cost of the first open week, while about 8 shifts a second are submitted for 2028.

*Right answer:* each gets their own department's figures in seconds, and shifts can still be submitted. README.md gives 3 to 5 seconds for that week's reports, and only warns of 503 during a closing.

*What it did,* on four cores that it shared with Postgres:

| Who asked | The report took | Submitting a shift |
|-|-|-|
| 50 supervisors, before the change | Under 0.5 s | Not slowed |
| Payroll, or one supervisor | 9 s | Not slowed |
| The supervisor of a new department with no shifts | 10 s, for a table of zeros | Not tried |
| 10 supervisors at once | 14 to 27 s | Up to 0.4 s |
| 20 at once | 35 to 56 s | Up to 30 s, and 4 got 503 |
| 50 at once | 35 to 120 s, and **10 got 504** | Up to 30 s, and 12 got 503 |

### For the owner to decide
These follow from README.md or NOTES.md, and add to the nine below. I saw each happen.
1. **New rules that leave out a multiplier put it back to 1.5.** With daily overtime at 2.00, a 10-hour day at 20.00 paid 240.00. Payroll entered rules with only the two thresholds, to change the weekly one, and that day then paid 220.00.
2. **Rules dated in midweek wait for the next week, and the reply doesn't say so.** Double time from Tuesday 1 September 2026 left Friday the 4th at time and a half.
3. **Nobody can approve the shift of a department's only supervisor,** until payroll appoints a second. Her week was closed with it pending, and neither the closing nor the pay report mentioned it.

Neither file says that an empty query value counts as left out. `/reports/pay?week=` gave the current week, and `employee_id=` was accepted as no filter.

### What else I tried
- **An upgrade:** I filled a database with the build of 7064ee9, including twin and blank departments, and started three of today's beside it. An approval by the old build became an adjustment, and 400 renamings agreed with a model. Four copies also started together on an empty database.
- **A backup:** after `pg_dump` and `pg_restore` the reports were the same, with an adjustment still owed, and the next week closed.
- **A lost database connection** during a closing gave 503, and no week or pay was recorded.
- **A rush:** 200 staff submitted at once and 10 supervisors approved, with and without keys. All succeeded, each in about half a second or less.
- **Repeats:** one key sent to three servers at once added one account. A replay after a later renaming or a withdrawal gave the first reply.
- **Size:** reading back a closed week that carries 105 weeks' adjustments (300 MB, 5 s), closing a week of 42 shifts for each of 5,000 employees (3 s), a year's labor cost for 2,000 departments (under 1 s), and one for 500 employees with 520 rates each (9 s).

## 2027-01-07, of d317849
One bug, which costs time and only shows under load. I found no wrong pay, lost data or leak.

### Bugs
**1. A long closing that has an `idempotency-key` can take several times as long, or time out, while unrelated writes have keys too.**

*Input:* 5,000 employees work five 9-hour days a week, and 52 weeks are closed. Payroll sets another `daily_multiplier` from the first of those weeks, and closes the next week. Meanwhile staff submit shifts for a week about a year later, and a supervisor approves them, at 7 to 18 writes a second in all. Every write, including the closing, has its own new key.

*Right answer:* 201 in the 12 to 15 seconds that README.md gives. None of those writes is for a week that the closing pays or adjusts, and README.md offers the key as the safe way to send a write.

*What it did:* it varies from run to run, and was slow when few keys had been sent that day.

| Weeks adjusted | Keys | The closing took |
|-|-|-|
| 52 | Not on the closing, or not on the other writes | 11 to 13 s, in 4 runs |
| 52 | On all, with up to about 1,000 sent before | 12, 24, 25, 25, 37 and 62 s |
| 52 | On all, with over 11,000 sent before | About 12 s, in 6 runs |
| 104, with two shifts a day | None | 41 s |
| 104, with two shifts a day | On all, with few sent before | 70 s. The next week's closing **got 503 after 120 s**, and took 38 s once the other writes stopped |

The week could be closed afterward. A closing with no backdated change took under half a second.

### For the owner to decide
README.md or NOTES.md names each of these, and most are deliberate. I saw each happen.
1. **Late time from before the first closed week never reaches an open week's `total_due`.** With the week of 2 February 2026 closed first, a shift of 27 January was approved. Its 160.00 showed only in its own week, which payroll would already have paid, and nothing pointed to it.
2. **A clerk who has left can still approve their own shift.** A clerk issued a supervisor's token and kept it. After the clerk's own was revoked, that token approved the clerk's shift, in the supervisor's name. Nothing lists the tokens that a clerk issued. Also, `DELETE /accounts/1/token` answers 204 while `ADMIN_TOKEN` goes on working.
3. **A mistyped first closing can't be undone.** Closing 2016-12-28 in place of 2026-12-28 got 201. The intended week was then 522 closings away, and the calendar was fixed for good.
4. **An overpayment isn't recovered by the service.** A void gave a `total_due` of -160.00, and the next week's was the full 160.00. Payroll has to track that by hand.
5. **A closed statement keeps a former or mistyped name for good.** For one week, the pay report had "Ann" and the overtime report "Ann Park". The ticket has the pay report show the new name for earlier work. This is the open question in NOTES.md.
6. **A supervisor can work out a wage.** One shift showed as 480 minutes and a base of 160.00 in their labor cost.
7. **Names that look alike can still split a department's costs.** "Café" was accepted three times: with é as one character, as e and an accent, and as "CAFÉ". So was "Kitchen" with a zero-width space after it, and a name that's only that space. `POST /accounts` took a name of three spaces, which renaming refuses.
8. **Any employee can fill the database.** One stored 2,000 idempotency keys in 4 seconds.
9. **A long closing can fail on a busy server, even with no keys.** README.md only warns that other writes may get 503. With 26 weeks to adjust and over 100 writes a second, more than half of those got 503, and so did the closing.

Neither file says that an unknown query name is ignored. `/reports/pay?employee=2` gave payroll everyone's statements, and `?date=2026-02-02` gave the current week's.

### What else I tried
- **Pay:** 24 random histories against my own minute-by-minute model, on two servers. They had late approvals, voids, renamings, and rates and rules that were set and removed while weeks were closed. The 11 time zones included Samoa's skipped day, clocks that change at midnight or go back across it, and a half-hour change. Minutes and cents agreed, closed reports never changed, and labor cost always matched `total_due`.
- **Input:** odd names, ids, rates, times, zones and page cursors, and the years 2000 and 2999. Nothing gave a 500.
- **Callers:** no token, a colleague, a supervisor, a revoked clerk, and keys that were repeated or reused.
- **A restart:** I killed the server during a closing. Nothing was recorded, and the retry recorded just what the open reports had shown.
- **Size:** 5,000 employees and 5.4 million shifts. A year's labor cost took 5 s. With 104 closed weeks all adjusted, the pay report took 12 s, and the closing 31 s on a quiet server.
