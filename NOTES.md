# Notes

## Open questions about the spec
None.

## Rules that must always hold
1. Each minute that I've had approved is paid once: as regular time, daily overtime or weekly overtime.
2. A minute that's paid as daily overtime never counts toward my weekly threshold.
3. My gross pay is my exact pay to the nearest cent, and the departments' charges add up to it.
4. My department's part of a premium follows the hours that it used, and not where in the week they fell.
5. A shift that isn't approved is never paid or charged. The only report that it affects is the warnings.
6. Only a supervisor of a shift's department approves it, and never their own.
7. No other employee sees my rates, my pay statement or its adjustments, unless they're in payroll. A supervisor whom I work for, or have worked for, may see what I cost, and so can work my rate out.
8. Once my token is revoked or replaced, it can't be used, even by a request that was still arriving. One that the service had begun to carry out may finish.
9. My department's base for an employee's week is less than a cent from what its own minutes cost.
10. No removal of a rate or of overtime rules leaves an approved minute that can't be priced, even if it arrives together with an approval.
11. A closed week's statements and labor cost figures never change.
12. My closed week plus all its adjustments equals that week as worked out now, to the minute and the cent, for me and for each department. Nothing is paid twice or lost, even if a change arrives together with a closing.
13. A week's department charges, with their adjustments, add up to its statements' `total_due`, to the cent.
14. A new name changes nobody's minutes, pay or access, and no department's charges.
15. No renaming gives a department a name that matches another's, even if two requests arrive together.
16. Neither the amount of work entered for weeks before the first closed one, nor shifts being submitted for later weeks, keeps me from closing the next week.
17. Leaving a multiplier out of new rules never changes the one in force on their date.
18. A report or list never ignores part of my query.

For a closed week, rules 1 to 5 and 9 hold of the week taken together with its adjustments.

## Other rules
These are the ones that neither SPEC.md nor README.md gives.

### Shifts
- A shift is whole minutes, lasts up to 168 hours, and is all paid. For an unpaid break, submit the time before and after it as two shifts.
- A shift is cut at midnight, so each minute counts toward the local day and week in which it's worked. 16:00 to 04:00 is 8 hours of one day and 4 of the next. Its minutes are those that really passed, so a night when the clocks change is an hour shorter or longer.
- Anyone may submit a shift to any department, and may do so in advance, which lets the warnings see a planned week. An employee can have 1,000 pending at once.
- A shift can't be approved until it has ended, and payroll has set the calendar, rules for its week and a rate for its first day.
- Withdrawing, rejecting or voiding a shift frees its time, so a wrong one is corrected by submitting another.

### Rates and overtime rules
- An employee has one hourly rate on any day, whatever the department. It's from 0.01 to 100,000.00, in the one currency, and a multiplier is from 1.00 to 10.00.
- A multiplier or a margin that's left out of new rules is copied once, so changing or removing the entry that it came from doesn't alter it. It can come from a midweek entry that hasn't yet applied to any week. Null isn't a way to leave one out, and is refused.
- Once a rate or a date's overtime rules are removed, everything is as if that date had never had an entry, in past weeks too. An entry that it had replaced doesn't come back. A pending shift may be left with no rate or rules.

### Charges
- Daily and weekly premiums go into one pot for each employee and week, which the whole week's hours share. So a department shares in a long day that it had no part of.
- For each employee and week, a department's base starts as the cost of its own minutes, rounded down, and its premium as its share by minutes, rounded down. The cents that remain of each go one each to the largest fractions of a cent, and in a tie to the lowest id.

### Closed weeks and adjustments
- An empty week can be closed, and so can one with pending shifts.
- A week that isn't closed is worked out when it's asked for, so a late approval, a void or a backdated rate or threshold changes it. That includes every week before the first closed one, which can never be closed and makes no adjustments.
- Adjustments go into the week after the last closed one, however long ago that was, and follow every change until it's closed too. Their minutes never count toward its thresholds, though a late shift can create overtime in its own week and move other departments' shares of that premium.
- An adjustment leaves out a charge that's all zeros, and is itself left out if it has only zeros and no charges. So moving hours to another department makes one with a gross of 0.00.
- Someone with adjustments and no approved time in the week gets a statement with zeros and no lines. If its `total_due`, or any other, is negative, that isn't taken from a later week.

### Reports
- The overtime report and the warnings describe the work, so they're worked out afresh even for a closed week, and leave out adjustments.
- The labor cost report takes up to 366 days, and widens them to whole weeks. A supervisor's totals cover only their departments, and include those departments' adjustments even for someone who no longer works there.
- The overtime report shows a supervisor their employee's whole premium, and every other department's part of it.
- A supervisor is warned of those who have a pending or approved shift in one of their departments that week, and the warning counts every department's hours. A day stops being reported as approaching its threshold once it's over. The warnings for a week with no rules are refused with `no_overtime_rules`.

### Accounts and names
- Accounts and departments can't be removed, and a role can't be changed. Revoking a token ends someone's access, and leaves their shifts and pay. `ADMIN_TOKEN` ends only when that setting changes.
- A name has 1 to 100 characters, once any trimming is done. White space is Unicode's, so it includes tabs, line breaks and no-break spaces. A new account's name isn't trimmed.
- "Café" and "CAFÉ" are two departments' names. An older database may have departments whose names match, or are blank or padded. While several share a name, none can be renamed to any spelling of it, even the one that it has. The name is free once the last of them has another.

### Requests
- Dates and times are in the years 2000 to 2999.
- A query's names are case-sensitive, and one with no `=` has an empty value. If several are unknown or empty, the first is the `field`. A route that isn't a report or a list ignores a query.
