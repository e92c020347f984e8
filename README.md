# Overtime by Department

This is an HTTP service for an employer whose staff work for several departments. It keeps their timesheets in Postgres, works out their pay, and shows which departments caused the overtime.

Staff submit shifts, supervisors approve them, and payroll enters wage rates and overtime thresholds. The service sorts each approved minute into regular time, daily overtime or weekly overtime, prices it, and shares the premium among departments by the hours that each used. So the last department of the week doesn't get the whole overtime bill. Once a week is paid, payroll closes it, and any later correction is carried into the next open week.

NOTES.md has the rules that must always hold, and the finer ones that this page leaves out.

## Running it
It needs a UTF8 database on Postgres 14 or later, and creates its own tables. From the project's folder, this builds it, starts it and waits until it's ready:

    stet build
    export ADMIN_TOKEN=$(openssl rand -hex 16)
    kit/bin/with-database tmp/main &
    curl -s --retry 30 --retry-connrefused --retry-delay 1 -o /dev/null 127.0.0.1:8080/healthz

That serves http://127.0.0.1:8080 on a development database. For a database of your own, set `DATABASE_URL` and run the program itself. `HOST` and `PORT` say where it listens, and `HOSTS` lists the names that it answers to. `ADMIN_TOKEN` signs in as account 1, which is in payroll.

The example needs a new database, and curl 7.82 or later. Payroll first sets up the employer, makes itself the supervisor of both departments, and hires Ann at 20.00 an hour:

    call() { curl -s -w '\n' -X "$2" "127.0.0.1:8080$3" -H "Authorization: Bearer $1" --json "${4:-}"; }
    call $ADMIN_TOKEN PUT /calendar '{"time_zone": "America/Chicago", "week_starts_on": "monday"}'
    call $ADMIN_TOKEN PUT /overtime-rules/2026-01-05 '{"daily_threshold_minutes": 480, "weekly_threshold_minutes": 2400}'
    call $ADMIN_TOKEN POST /departments '{"name": "Kitchen"}'
    call $ADMIN_TOKEN POST /departments '{"name": "Bar"}'
    call $ADMIN_TOKEN PUT /departments/1/supervisors/1
    call $ADMIN_TOKEN PUT /departments/2/supervisors/1
    call $ADMIN_TOKEN POST /accounts '{"name": "Ann", "role": "employee"}'
    call $ADMIN_TOKEN PUT /accounts/2/rates/2026-01-05 '{"hourly_rate": 20}'
    ANN=$(call $ADMIN_TOKEN POST /accounts/2/token | cut -d '"' -f 4)

Ann works six hours in the kitchen and then four at the bar, and both shifts are approved:

    call $ANN POST /shifts '{"department_id": 1, "starts_at": "2026-02-02T08:00:00-06:00", "ends_at": "2026-02-02T14:00:00-06:00"}'
    call $ANN POST /shifts '{"department_id": 2, "starts_at": "2026-02-02T15:00:00-06:00", "ends_at": "2026-02-02T19:00:00-06:00"}'
    call $ADMIN_TOKEN POST /shifts/1/approve
    call $ADMIN_TOKEN POST /shifts/2/approve
    call $ADMIN_TOKEN GET '/reports/overtime?week=2026-02-02'

Both hours of overtime fell at the bar, but the kitchen used 60% of her time, so it pays 60% of the premium:

    {"week":"2026-02-02","employees":[{"employee_id":2,"name":"Ann","overtime_minutes":120,"premium":20.00,"departments":[
      {"department_id":1,"minutes":360,"overtime_minutes":0,"premium":12.00},
      {"department_id":2,"minutes":240,"overtime_minutes":120,"premium":8.00}]}]}

Her pay statement has the same split, and its `total_due` is what to pay her:

    call $ANN GET '/reports/pay?week=2026-02-02'

The reply is:

    {"week":"2026-02-02","closed":false,"statements":[{"employee_id":2,"name":"Ann",
      "regular_minutes":480,"daily_overtime_minutes":120,"weekly_overtime_minutes":0,"base":200.00,"premium":20.00,"gross":220.00,
      "charges":[
        {"department_id":1,"minutes":360,"overtime_minutes":0,"base":120.00,"premium":12.00},
        {"department_id":2,"minutes":240,"overtime_minutes":120,"base":80.00,"premium":8.00}],
      "lines":[
        {"shift_id":1,"department_id":1,"date":"2026-02-02","hourly_rate":20.00,"regular_minutes":360,"daily_overtime_minutes":0,"weekly_overtime_minutes":0},
        {"shift_id":2,"department_id":2,"date":"2026-02-02","hourly_rate":20.00,"regular_minutes":120,"daily_overtime_minutes":120,"weekly_overtime_minutes":0}],
      "adjustments":[],"total_due":220.00}]}

Once she's paid, payroll closes the week. **That can't be undone,** and the first closing decides for good which week the closed ones begin with, so check its date.

    call $ADMIN_TOKEN POST /closed-weeks '{"week": "2026-02-02"}'
    call $ANN GET '/reports/pay?week=2026-02-02'

Her statement is the same, but now has `"closed":true`, and will never change. If the bar's shift were voided now, the next week's statement would take back 100.00.

## Routes
An account's role is `employee` or `payroll`, and any account can be made a supervisor of a department.

| Route | Who | What it does |
|-|-|-|
| `POST /accounts` | Payroll | Adds one with a `name` and a `role` |
| `GET /accounts` | Anyone signed in | Lists you, and those whose shifts you can see. Payroll sees all |
| `PATCH /accounts/:id` | Payroll | Changes the `name`, less any white space at its ends, and replies with the account |
| `POST`, `DELETE /accounts/:id/token` | Payroll | Issues a token in place of the last one, or revokes it |
| `PUT /accounts/:id/rates/:date` | Payroll | Sets the `hourly_rate` from that date on |
| `DELETE /accounts/:id/rates/:date` | Payroll | Removes the rate with exactly that date. It's 409 `rate_in_use` if a day of an approved shift would have none |
| `GET /accounts/:id/rates` | Payroll, that employee | Lists the rates |
| `POST /departments` | Payroll | Adds one with a `name`, less any white space at its ends. It's 409 `name_taken` if another has that name, ignoring such space and the case of A to Z |
| `PATCH /departments/:id` | Payroll | Changes the `name` by the same rules, and replies with `id` and `name`. It may match the department's own |
| `PUT`, `DELETE /departments/:id/supervisors/:account_id` | Payroll | Appoints or removes a supervisor |
| `PUT /calendar` | Payroll | Sets `time_zone` and `week_starts_on`. **They can't change once a shift is approved or a week is closed** |
| `PUT /overtime-rules/:date` | Payroll | Sets the rules below, for weeks that start on or after that date |
| `DELETE /overtime-rules/:date` | Payroll | Removes the rules with exactly that date. It's 409 `rules_in_use` if a week of an approved shift would have none |
| `GET /departments`, `/calendar`, `/overtime-rules` | Anyone signed in | Shows them |
| `POST /shifts` | Anyone signed in | Submits your own, with `department_id`, `starts_at` and `ends_at` |
| `GET /shifts`, `/shifts/:id` | Its employee, its supervisors, payroll | Filters by `status`, `employee_id` and `department_id` |
| `DELETE /shifts/:id` | Its employee | Withdraws a pending shift |
| `POST /shifts/:id/approve`, `/reject` | Its department's supervisors | Decides a pending shift that isn't their own |
| `POST /shifts/:id/void` | Payroll | Takes back an approved shift |
| `POST /closed-weeks` | Payroll | Closes the `week` that has that date, and replies with its first day, `closed_at` and `closed_by`. **Nothing reopens it** |
| `GET /closed-weeks` | Anyone signed in | Lists those, oldest first |
| `GET /reports/pay?week=` | Payroll, or your own | Whether the week is `closed`. Each shift's minutes by class, gross pay, each department's charge, `adjustments` and `total_due`. Filters by `employee_id` |
| `GET /reports/labor-cost?from=&to=` | Payroll, or your departments | Departments by weeks, with their adjustments, and totals both ways |
| `GET /reports/overtime?week=` | Payroll, or your departments' staff | Who had overtime, where it fell, and each department's part of the premium |
| `GET /reports/warnings?week=` | Payroll, or you and your departments' staff | Who is near a threshold or past it, counting pending shifts |

A report's `week` is any date in the week, and is the current one if it's left out. A list other than a report takes `limit` and `after`, and replies with `items` and `next`. Every report and list answers 400, with the name as `field`, to a query name that it doesn't take, or to an empty value other than `after`. A write can be retried safely with an `idempotency-key` header, though a retry for a token issues another. An error is `{"error": …}`, with a `code` or a `field` where that helps.

| Overtime rule | Default | Meaning |
|-|-|-|
| `daily_threshold_minutes`, `weekly_threshold_minutes` | Required | Overtime begins after this. Null turns that kind off |
| `daily_multiplier`, `weekly_multiplier` | 1.5 | What an overtime minute pays, as a multiple of the rate |
| `daily_warning_minutes`, `weekly_warning_minutes` | 60, 240 | How near the threshold a warning begins |

A multiplier or a margin that's left out is copied from the entry with the latest date on or before the new one's, which may be the entry that it replaces. The defaults only apply if there's none.

In a report, `base` is every minute at the plain rate, and `premium` is what overtime adds. A warning's `level` is `reached` if approved shifts are past the threshold, `expected` if pending ones would take them past it, and otherwise `approaching`.

## Closed weeks
The first closing may be of any week that has ended, and each later one has to be of the next week. A refusal is 409, with the first of `no_calendar`, `not_ended`, `already_closed` and `out_of_order` that applies. From then on, the week's pay report and labor cost figures are what they were at the closing. **Its statements keep the names that people had then,** while every other list and report shows today's names.

Shifts, rates and rules can still be changed for a closed week. The difference is an *adjustment*, which is the whole week as it would be worked out now, less everything that's been recorded for it. The first open week carries it, and records it when that week is closed in turn.
- A statement's `adjustments` has at most one for each closed week, oldest first. Each has `week`, the three classes of minutes, `base`, `premium`, `gross` and `charges`. Each figure is a difference, and may be negative.
- **`total_due` is what to pay.** It's the statement's own `gross` plus its adjustments', and may be negative. The statement's other figures cover only its own week.
- Each cell and total of the labor cost has an `adjustment`, with `minutes`, `base` and `premium`. Its money is in `total`, and not in the cell's own `base` or `premium`.

**Approvals, voids, and changes to rates or rules wait for a closing,** whichever week they're for. Once it has run for five seconds, they get 503 until it ends, and can be retried. Shifts can still be submitted. Each copy of the server has up to four database connections for closings, besides its usual 16.

## How long it takes
These times are for 5,000 employees who each work six days a week, in 50 departments, which is 1.6 million shifts in a year. The server shared four cores with Postgres.

| Request | Time |
|-|-|
| One person's statement | 2 ms |
| Any report of a week, for everyone | 0.1 s |
| The labor cost of 52 open weeks | 4 s |
| Closing a week | 0.6 s |
| The pay or labor cost of a week that carries a year's adjustments for everyone, as after backdated rules | 7 s |
| Closing that week | 24 s |

The server usually needs about 60 MB of memory, but needed 470 MB for that week's pay report, which was 175 MB long. Only the closed weeks that have changed since the last closing are worked out again, so a closing takes no longer when many are already closed. A supervisor's labor cost only works out those who have ever worked for their departments. With a year to adjust, it took 0.3 seconds for 100 people, and 9 seconds for all 5,000.

## Whom it trusts
- **Payroll is trusted.** Being in payroll doesn't let anyone approve a shift, but payroll appoints the supervisors and issues every token.
- **Tokens outlast the clerk who issued them.** Payroll sees each token that it issues, so a clerk who kept one can still sign in as that person. When a clerk leaves, revoke their own token, and replace each that they issued with `POST /accounts/:id/token`. The service doesn't record who issued which, so if in doubt replace them all. Change `ADMIN_TOKEN` too, if they knew it.
- **Requests aren't limited.** An account can send as many as it likes, and each write with an idempotency key is kept for a day, so a runaway script can fill the database. Revoking its token stops it.

## What's proved, and what's tested
The proofs are about the calculation, for any shifts, rates, rules and midnights that it's given. They don't rule out a report that fails with an error. Nor do they cover what's read from the database or saved in it. So **a closed week's reports, which are read back from its record, are only tested.**

**Proved of an employee's week** (timesheets.stet, pricing.stet):
- Every approved minute is paid, and lands in exactly one pay class. A shift that isn't marked approved is neither paid nor charged, and doesn't push another into overtime.
- A day's daily overtime is what it has over the daily threshold. Weekly overtime is what the week has over the weekly threshold once daily overtime is left out.
- Daily overtime is a day's last minutes, and weekly overtime is the last of the week's other minutes.
- Each minute is priced at the latest rate that has begun by its day.
- Gross pay is what all the minutes earn, with overtime at its multiplier, rounded once to the nearest cent. Half a cent rounds up, and the base is rounded in the same way. The premium is gross pay less the base, and is less than a cent from its exact amount.
- The departments' charges add up to gross pay, to the cent. None is negative, and no department has two.
- A department's base is less than a cent from what its own minutes cost, so it's exact if they cost whole cents.
- Departments share the premium in proportion to their minutes, each to within a cent.

Those last two are for one employee and one week. The labor cost report adds many up, so its figures can be further off.

**Proved of an adjustment** (ledger.stet). Noticing that one is owed, and finding what was already paid, are only tested.
- Added to what was already paid, it equals the week as worked out now, to the minute and the cent, for the employee and for each department.
- Its charges add up to its gross. They're in the order of their departments, and none is all zeros.
- It's only treated as empty if it has no minutes, no money and no charges.

**Proved of the reports** (statements.stet, overtime.stet, pivot.stet, warnings.stet):
- The statement of someone who worked in an open week shows the minutes and pay that were worked out above, and so does their entry in the overtime report. The totals of each are the sums of its parts.
- A statement's `total_due` is its gross plus the adjustments that it lists, and is exactly what the departments are charged for those. Adjustments change none of its other figures.
- The labor cost report puts each charge under its own department. An adjustment's charge changes only that department's `adjustment` and `total`.
- That report's totals add up, by department and by week. If it lists every department once, a week's total is all the pay and adjustments that it counted.
- If an employee's approved and pending shifts together come to daily or weekly overtime, there's a warning of it, at `expected` or `reached`.

Those are about each report by itself. That the labor cost counts just the pay and adjustments that are on the statements, so that the two reports agree, is only tested.

**Checked by the compiler,** for any report that's added later too: only `price_week`, which leaves out unapproved shifts, may call the function that sets a price. Nor can a report read the table of rates, which package.stet keeps to the modules that list them, price with them and look for changes in them. It does see the rate on each paid line, and nothing stops it from doing sums of its own with that, or from pricing only some of an employee's shifts.

The compiler also refuses a route that takes one of the server library's signed-in callers in place of those in access.stet, which look the token up again once the whole request has arrived.

**Checked on every call:** an employee's shifts reach the calculation in order, and don't overlap.

**Checked by the database on every write:**
- An employee's pending and approved shifts never overlap. A shift begins as pending, and its employee, department and times never change.
- A shift is decided in the name of one of its department's supervisors, who isn't its employee. A decided shift isn't deleted, and its status only changes from approved to voided.
- A department that's added or renamed doesn't get a name that matches another's.
- Closed weeks follow one another with no gap. Neither a closed week nor its recorded pay, names and costs are ever edited or deleted.
- No shift is approved or voided, and no rate or rules change, while a closing is working out pay.

**Everything else is only tested,** by the scenes in src/scenes/ and by the scripts in test/. Those that use a model send their requests to two copies of the server at once.
- **What goes into the calculation.** Tests cover finding the right shifts, rates, rules and local midnights, and reading whether a shift is approved. They check that a multiplier or a margin that's left out of new rules is copied from the right entry. They also check that a removal is refused just when it would leave an approved minute with no rate or rules, and test/removals.py races removals with approvals against a model.
- **What the reports show.** Tests cover which employees and departments are listed, their names, which department gets an odd cent, that each employee is added to the labor cost once, and the JSON. They cover the warnings' levels and minutes, that none is a false alarm, and that no report or list ignores part of a query. test/model.py submits random shifts, reads every report as payroll, as supervisors and as staff, and compares each whole reply with a model that goes a minute at a time.
- **Closed weeks and adjustments.** Tests cover when a week may be closed, that its record is what its reports showed and reads back the same, and that nothing is added to it later. They cover finding which closed weeks have changed and what was recorded for them, and that each adjustment reaches one statement and the labor cost once. test/adjustments.py races changes with closings against a model, and test/busy_closing.py stops closings partway to check that other writes don't restart them.
- **Names.** Tests check that a new department's name, or one that's given by renaming, is trimmed and isn't blank. They check that a renaming changes nothing but the name, and no closed statement, and that a department's former name is free once none has it. test/renames.py races renamings with each other, with new departments and with closings.
- **Access and privacy.** Tests cover who may see or do what, that the name on a decision is the caller's, and that every route refuses a token that was revoked or replaced while the request was arriving. They check that no reply to an ordinary employee depends on a colleague's rate or pay, by playing four scenes with two different secrets each and comparing the replies of every route. They don't compare how long a reply takes, and a supervisor whose department is charged can work out a wage, as NOTES.md says.
- **Size.** test/history.py checks that a page of a list, a week's report, a removal or a closing doesn't read through the other years. test/backlog.py checks that work entered for other weeks doesn't hold up a closing, and test/supervisors.py that a supervisor's reports take effort in line with their own staff. test/large.py runs each report on a year of 500 employees, or of as many as `EMPLOYEES` says, and closes and adjusts some of its weeks.

## The code
All of it is in src/.
- **Pay.** weeks.stet cuts shifts into days, classify.stet sorts their minutes, pricing.stet prices and charges them, and timesheets.stet feeds those from the database.
- **Closed weeks.** closing.stet closes a week, and records.stet stores it. changes.stet finds the closed weeks that have changed, and adjustments.stet works out what's owed for them, by ledger.stet. labor_cost.stet adds up a week's cost, for both its report and its record.
- **Reports.** reports.stet has their routes, and statements.stet, pivot.stet, overtime.stet and warnings.stet each shape one.
- **Access.** access.stet says who reaches which rows. Its parts in access/ sign callers in, declare the tables and say whose pay a report covers.
- **The rest.** database.stet has the migrations, naming.stet checks a name, and queries.stet checks a query. main.stet starts the server, and the other files are routes.

`stet prove` proves the claims, and `stet test --scripts` runs all the tests.
