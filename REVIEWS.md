# Reviews

## 2027-01-07, of d317849
One bug, which costs time and only shows under load. I found no wrong pay, lost data or leak.

### Bugs
**1. A long closing that has an `idempotency-key` can take several times as long, or time out, while unrelated writes have keys too.**

*Input:* 5,000 employees work five 9-hour days a week, and 52 weeks are closed. Payroll sets another `daily_multiplier` from the first of those weeks, and closes the next week. Meanwhile staff submit shifts for a week about a year later, and a supervisor approves them, at 7 to 18 writes a second in all. Every write, including the closing, has its own new key.

*Right answer:* 201 in the 12 to 15 seconds that README.md gives. None of those writes is for a week that the closing pays or adjusts, and README.md offers the key as the safe way to send a write.

*What it did:* it varies from run to run, and was slow when few keys had been sent that day.

| Weeks adjusted | Keys | The closing took |
|-|-|-|
| 52 | Not on the closing, or not on the other writes | 11 to 13 s, in 4 runs |
| 52 | On all, with up to about 1,000 sent before | 12, 24, 25, 25, 37 and 62 s |
| 52 | On all, with over 11,000 sent before | About 12 s, in 6 runs |
| 104, with two shifts a day | None | 41 s |
| 104, with two shifts a day | On all, with few sent before | 70 s. The next week's closing **got 503 after 120 s**, and took 38 s once the other writes stopped |

The week could be closed afterward. A closing with no backdated change took under half a second.

### For the owner to decide
README.md or NOTES.md names each of these, and most are deliberate. I saw each happen.
1. **Late time from before the first closed week never reaches an open week's `total_due`.** With the week of 2 February 2026 closed first, a shift of 27 January was approved. Its 160.00 showed only in its own week, which payroll would already have paid, and nothing pointed to it.
2. **A clerk who has left can still approve their own shift.** A clerk issued a supervisor's token and kept it. After the clerk's own was revoked, that token approved the clerk's shift, in the supervisor's name. Nothing lists the tokens that a clerk issued. Also, `DELETE /accounts/1/token` answers 204 while `ADMIN_TOKEN` goes on working.
3. **A mistyped first closing can't be undone.** Closing 2016-12-28 in place of 2026-12-28 got 201. The intended week was then 522 closings away, and the calendar was fixed for good.
4. **An overpayment isn't recovered by the service.** A void gave a `total_due` of -160.00, and the next week's was the full 160.00. Payroll has to track that by hand.
5. **A closed statement keeps a former or mistyped name for good.** For one week, the pay report had "Ann" and the overtime report "Ann Park". The ticket has the pay report show the new name for earlier work. This is the open question in NOTES.md.
6. **A supervisor can work out a wage.** One shift showed as 480 minutes and a base of 160.00 in their labor cost.
7. **Names that look alike can still split a department's costs.** "Café" was accepted three times: with é as one character, as e and an accent, and as "CAFÉ". So was "Kitchen" with a zero-width space after it, and a name that's only that space. `POST /accounts` took a name of three spaces, which renaming refuses.
8. **Any employee can fill the database.** One stored 2,000 idempotency keys in 4 seconds.
9. **A long closing can fail on a busy server, even with no keys.** README.md only warns that other writes may get 503. With 26 weeks to adjust and over 100 writes a second, more than half of those got 503, and so did the closing.

Neither file says that an unknown query name is ignored. `/reports/pay?employee=2` gave payroll everyone's statements, and `?date=2026-02-02` gave the current week's.

### What else I tried
- **Pay:** 24 random histories against my own minute-by-minute model, on two servers. They had late approvals, voids, renamings, and rates and rules that were set and removed while weeks were closed. The 11 time zones included Samoa's skipped day, clocks that change at midnight or go back across it, and a half-hour change. Minutes and cents agreed, closed reports never changed, and labor cost always matched `total_due`.
- **Input:** odd names, ids, rates, times, zones and page cursors, and the years 2000 and 2999. Nothing gave a 500.
- **Callers:** no token, a colleague, a supervisor, a revoked clerk, and keys that were repeated or reused.
- **A restart:** I killed the server during a closing. Nothing was recorded, and the retry recorded just what the open reports had shown.
- **Size:** 5,000 employees and 5.4 million shifts. A year's labor cost took 5 s. With 104 closed weeks all adjusted, the pay report took 12 s, and the closing 31 s on a quiet server.
