# Notes

## Open questions
None.

## Rules that must always hold
1. No allowed mix of days and weeks costs less than my bill, even one whose last week runs past my return.
2. My bill covers every day that I owe exactly once, and its total is the sum of its lines.
3. Each day or week is priced by the local date it starts on, and I only get a week where that date's band allows one.
4. A clock change never adds to or takes from the time that I had the rental.
5. A time is never guessed at. It's billed only if what I wrote names exactly one moment. Otherwise the booking is refused, and I'm told why.
6. I get my grace minutes once, at the end of the rental.
7. Unless the run stops, every booking line in my file gets one bill or one refusal, and every line of my rates and clocks files counts.
8. I get exactly the mix that a card of just my class's rows would give one item, at my quantity times each price. No other class's prices or dates affect my bill.
9. The totals count every printed bill once and nothing else, exactly, and any class lines add up to the first line.
10. My receipt's first line shows, in full, the return that was billed.
11. A run that finishes warns me just when the rules under "Warnings" in README.md say so, and a warning changes no receipt, total, refusal or exit code.

## Other rules
These are the ones that neither SPEC.md nor README.md gives.

### Files
- Files are UTF-8. Headings may be in any order or case. Other columns, empty rows and spaces around a cell are ignored.
- A line ends with LF or CR LF. A CR by itself is part of the cell inside quotes, and stops the run outside them.
- A row that isn't valid CSV, or isn't empty and has the wrong number of cells, stops the run, even in the bookings file. So does a second column with a heading that the program uses.
- A no-break space around a heading counts as a space inside or outside its quotes. Within a heading, or around any other cell, it's part of the text.

### The rate card
- A price is from 0 to 9999999999.99, with no currency sign and at most two decimal places, even zeros, so `1.200` is refused. A week price is ignored where weeks aren't allowed.
- Bands name their years, and don't repeat by themselves.
- A card with a `class` heading has classes even if it has no rows. Without that heading, the bookings file may even have two `class` columns, since both are ignored.

### Clock changes
- The list of clock changes is taken as given, even if it ends too soon or goes back twice in one night.
- A clock change is from 1 to 1440 minutes. Changes whose skipped or repeated times overlap or touch stop the run. So do those that add up to 170 hours or more in one direction, which the message calls "more than a week".

### Times
- A time may have a `T` in place of its space. It can't have seconds, and has to be in the years 1 to 9998.
- `first` or `second` may be in any case, and follows the time after one space. Any other word or spacing makes the time unreadable, and the clocks file takes no word. A time that was skipped, or is outside the years, is refused for that, with or without a word. A receipt's first line has the word in lower case, and the times in charges and refusals leave it out.
- A date alone doesn't get the pickup's `first` or `second`.

### Bills
- The first day is always owed, even by a rental that's shorter than the grace.
- A week may run into a band that doesn't allow weeks. Only the date that it starts on counts.
- An owed day with no band refuses the booking, even if a week could step over it.
- A day or a week may start in a repeated hour. Only a time that a clerk wrote can be ambiguous.
- A booking's name is only a label. Two rows with the same name get two bills.
- A quantity may have leading zeros, so `007` is 7.
- The limit on a bill is for all of its items together.

### Refusals
- A refusal gives one reason, the first of these: the class, the quantity, the pickup time, the return time, their order, a missing band, a bill that's too large. So `2027-11-07 01:30 first` to `2027-11-07` is refused because the return's 01:30 happened twice, and not for its order. A missing band is named by the first day that lacks one.
- A class that isn't on the card is refused as "the rate card has no class Boat", and an empty one as "it has no class".

### Totals
- The totals have no limit, and their counts have no commas, as in `total for 200000 bookings`.
- A class whose bills are all 0.00 still has its line in the totals.

### Warnings and lost output
- A clock change is listed for the year of its `when`, even if it sets the clocks into another. The warning gives a year with no leading zeros.
- Only the warning about a year depends on what's billed. The others are given even if there are no bookings.
- A run that can't write its output, even if that's only the totals, ends with 3 or 141. It has stopped, so it gives no warnings.
