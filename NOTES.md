# Notes

## Open questions
- **May a week run into a band that doesn't allow weeks?** We say yes. The spec prices a week by the date it starts on, so that date's band also decides whether it's allowed. With the example card, 17 to 24 December then costs 330.00, while 18 to 24 December costs 540.00. The alternative is to allow a week only if all of its days are in bands that do.
- **What if the card has no band for one of a rental's days?** We refuse the booking, even if a week could step over the gap. Otherwise a card that ends too soon would quietly turn a three-day rental into a week. But a week's rental from 28 December is then refused by a card that ends on the 31st, although the spec would price it by its start.
- **Is a rental that's shorter than the grace free?** We say no. Grace puts off "another" day, so the first is always owed.
- **How is a rental billed that really came back in the repeated hour?** The spec says to refuse such a time, so there's no way to write "the second 01:30". The clerk has to enter a time outside that hour. That choice can cost a day: from 01:15 the night before, with 30 minutes of grace, 00:59 owes one day and 02:00 owes two. The alternative is a mark for the first or the second time.
- **Should a list of clock changes that looks wrong be refused?** We take it as given. If it ends with 2027, then 2028-03-11 10:00 to 2028-03-12 11:00 is billed as two days with no warning, though the clocks went forward and only one is owed. Two changes back on one night are accepted too. The alternative is to have the file say which dates it covers, and to require that the changes take turns.
- **Must a file end with a line break?** We say no, since many editors leave it out. So if a card's last column is a price, and the file is cut short from `200` to `2`, that's billed as 2.00.

## Rules that must always hold
1. No allowed mix of days and weeks costs less than my bill, even one whose last week runs past my return.
2. My bill covers every day that I owe exactly once, and its total is the sum of its lines.
3. Each day or week is priced by the local date it starts on, and I only get a week where that date's band allows one.
4. A clock change never adds to or takes from the time that I had the rental.
5. A time that the clocks skipped or showed twice is never guessed at. The booking is refused, and I'm told why.
6. I get my grace minutes once, at the end of the rental.
7. Unless the run stops, every booking line in my file gets one bill or one refusal, and every line of my rates and clocks files counts.

## Other rules
- A booking's name is only a label. Two rows with the same name get two bills.
- Refusals are printed after all the bills. Each gives one reason: a fault in the pickup time comes before one in the return time, and a missing band is named by the first day that lacks one.
- A row that isn't valid CSV, or isn't empty and has the wrong number of cells, stops the run, even in the bookings file. So does a second column with a heading that the program uses.
- A line ends with LF or CR LF. A CR by itself stops the run, except inside quotes, where it's part of the cell.
- Files are UTF-8. Headings may be in any order or case. Other columns, empty rows and spaces around a cell are ignored.
- A time may have a `T` in place of its space. It can't have seconds, and has to be in the years 1 to 9998.
- A price is from 0 to 9999999999.99, with no currency sign and at most two decimal places, even zeros, so `1.200` is refused. A week price is ignored where weeks aren't allowed.
- Bands name their years, and don't repeat by themselves.
- A day or a week may start in a repeated hour. Only a time that a clerk wrote can be ambiguous.
- A clock change is from 1 to 1440 minutes. Changes whose skipped or repeated times overlap or touch are refused, and so are those that add up to 170 hours or more, about a week, in one direction.
