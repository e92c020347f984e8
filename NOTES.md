# Notes

## Open questions about the spec
The brief leaves these open. Each has the answer that the service gives today.

1. **Which day does an overnight shift count toward?** Each minute counts toward the local day and week in which it's worked, so a shift is cut at midnight. 16:00 to 04:00 is 8 hours of one day and 4 of the next.
2. **Whose hours share a daily premium?** The whole week's. Daily and weekly premiums go into one pot for each employee and week, so a department shares in a long day that it had no part of.
3. **Can a wage differ by department?** No. An employee has one hourly rate on any day. If it changes in midweek, an overtime minute is priced at its own day's rate, and not at the week's average, which some laws ask for.
4. **Is a paid week ever closed?** No. Reports are worked out when they're asked for, so a late approval, a voided shift or a backdated rate or threshold changes a past week.
5. **May a supervisor see what their staff cost?** Yes, though a wage can be worked out from that.

## Rules that must always hold
1. Each minute that I've had approved is paid once: as regular time, daily overtime or weekly overtime.
2. A minute that's paid as daily overtime never counts toward my weekly threshold.
3. What the departments are charged adds up to my gross pay, to the cent.
4. My department's part of a premium follows the hours that it used, and not where in the week they fell.
5. A shift that isn't approved is never paid or charged. The only report that it affects is the warnings.
6. Only a supervisor of a shift's department approves it, and never their own.
7. No other employee sees my rates or my pay statement, unless they're in payroll.
