# Notes

## Open questions
None.

## Rules that must always hold
1. No allowed mix of days and weeks costs less than my bill, even one whose last week runs past my return.
2. My bill covers every day that I owe exactly once, and its total is the sum of its lines.
3. Each day or week is priced by the local date it starts on, and I only get a week where that date's band allows one.
4. A clock change never adds to or takes from the time that I had the rental.
5. A time is never guessed at. It's billed only if what I wrote names exactly one moment. Otherwise the booking is refused, and I'm told why.
6. I get my grace minutes once, at the end of the rental.
7. Unless the run stops, every booking line in my file gets one bill or one refusal, and every line of my rates and clocks files counts.
8. In files with one row to a line, and no `first` or `second` after a time, neither the rule for quotes nor those words changes any bill.
9. I get exactly the mix that a card of just my class's rows would give one item, at my quantity times each price. No other class's prices or dates affect my bill.
10. The totals count every printed bill once and nothing else, exactly, and any class lines add up to the first line.
11. In files with no classes on the card and no quantity column, the rules for classes and quantities change no bill or refusal.
12. My receipt's first line shows, in full, the return that was billed.
13. A run that finishes warns me just when the rules under "Warnings" in README.md say so.
14. A warning changes no receipt, total, refusal or exit code.
15. In files with no no-break space around a heading, the rule for those spaces changes no bill.

## Other rules
- A week may run into a band that doesn't allow weeks. Only the date that it starts on counts.
- An owed day with no band refuses the booking, even if a week could step over it.
- The first day is always owed, even by a rental that's shorter than the grace.
- The list of clock changes is taken as given, even if it ends too soon or goes back twice in one night.
- A clock change is listed for the year of its `when`, even if it sets the clocks into another. The warning gives a year with no leading zeros.
- A run whose output is lost, and so ends with 3 or 141, has stopped, and gives no warnings.
- Only the warning about a year depends on what's billed. The others are given even if there are no bookings.
- A booking's name is only a label. Two rows with the same name get two bills.
- Refusals are printed after all the bills. Each gives one reason, the first of these: the class, the quantity, the pickup time, the return time, their order, a missing band, a bill that's too large. A missing band is named by the first day that lacks one.
- A row that isn't valid CSV, or isn't empty and has the wrong number of cells, stops the run, even in the bookings file. So does a second column with a heading that the program uses.
- A line ends with LF or CR LF. A CR by itself is part of the cell inside quotes, and stops the run outside them.
- Files are UTF-8. Headings may be in any order or case. Other columns, empty rows and spaces around a cell are ignored.
- A no-break space around a heading counts as a space inside or outside its quotes. Within a heading, or around any other cell, it's part of the text.
- A time may have a `T` in place of its space. It can't have seconds, and has to be in the years 1 to 9998.
- A pickup or return may end with one space and `first` or `second`, in any case, for the moment before or after the clocks went back. Any other word or spacing makes the time unreadable, and the clocks file takes no word.
- A repeated time with no word is refused, and so is a word on a time that happened only once. A time that was skipped, or is outside the years, is refused for that, with or without a word.
- A date alone takes no `first` or `second`, and doesn't get the pickup's.
- A date alone costs what that time in full does, even when the clocks go back. From `2027-11-06 09:00` to `2027-11-07` is 25 hours, so it owes 2 days unless the grace is 60 minutes or more.
- A reason about the return's time comes before the one about order, even for a date alone. So `2027-11-07 01:30 first` to `2027-11-07` is refused because 01:30 happened twice.
- A receipt's first line has the word after its time, in lower case. The lines for charges and the times in refusals don't.
- A price is from 0 to 9999999999.99, with no currency sign and at most two decimal places, even zeros, so `1.200` is refused. A week price is ignored where weeks aren't allowed.
- Bands name their years, and don't repeat by themselves.
- A day or a week may start in a repeated hour. Only a time that a clerk wrote can be ambiguous.
- A clock change is from 1 to 1440 minutes. Changes whose skipped or repeated times overlap or touch are refused, and so are those that add up to 170 hours or more, about a week, in one direction.
- A card with a `class` heading has classes even if it has no rows. Without that heading, the bookings file's `class` columns are ignored, even if there are two.
- A class that isn't on the card is refused as "the rate card has no class Boat", and an empty one as "it has no class".
- A quantity may have leading zeros, so `007` is 7.
- The limit on a bill is for all of its items together. The totals have no limit.
- Counts in the totals have no commas, as in `total for 200000 bookings`.
- A class whose bills are all 0.00 still has its line in the totals.
- The totals are output like any other, so a run that can't write them ends with 3 or 141, even if it had no receipts.
