# Reviews

## 2027-01-06, at 3a4d539
**No bug was found.**

### What was tried
- 150,000 random bookings in 1,500 shops, against a model written for this review. The receipts, totals, exit codes and reasons for refusals all agreed. They had dates alone, `first` and `second`, times at the edges of the grace and of clock changes, changes at midnight and of a whole day, tied and zero prices, gaps in the card, classes, quantities, leap days, and the years 1, 1969 and 9998.
- Odd spellings of the grace, prices, dates, minutes and quantities. Names with quotes, formulas and control characters. Byte-order marks, CR and CR LF, UTF-16, Latin-1, empty files, and a file joined to itself.
- A file cut short, a link, a folder, the files swapped, and the program piped into itself. Slow input, slow readers of both outputs, and output that's closed or full.
- 3,000,000 bookings (8 s). 200,000 refusals, 200,000 classes, 16,384 columns, a million empty rows and a name of 3 MB each took under a second.

### For the owner to decide
These follow README.md and NOTES.md, but each can give a wrong bill with no warning. They use the example card and clocks, with a grace of 30.

1. **Should a column that's ignored get a warning?** Under the heading `qty`, or `quantity` with a no-break space after it, `3` is billed as one item: 60.00 and not 180.00 for 1 to 2 May. And now that a return may be a date alone, a file that keeps the time in a column of its own is billed, where it used to be refused. With a pickup of `2027-05-01 09:00`, a `return` of `2027-05-03` and a `return_time` of `17:00`, it's 120.00 and not 180.00.
2. **Should a last line with no line break get a warning?** If `A,2027-05-01 09:00,2027-05-03 17:00` is cut short just before `17:00`, it now reads as a date alone, and is billed 120.00 and not 180.00. Before there were dates alone, any cut in a return's date or time was refused.

The open question in NOTES.md about the clocks going back is as it says: `2027-11-06 09:00` to `2027-11-07` costs 120.00 for one night, and the receipt says why.

### What's called proved
Four slips were made in a scratch copy. `stet prove` caught billing by the card's first class. It passed with the other three, which the tests caught:
- `Tariff.terms` giving every booking a grace of 0. The claims get their grace from that function too, and none says that it's the one from `--grace`.
- The words "pickup" and "return" swapped in a refusal about a time.
- The wrong line number printed with a refusal.

## 2027-01-06, second review, at 4026c0f
**No bug was found.** This review looked where the one above didn't, and left out the check of what's called proved.

### What was tried
- The real clock changes of 395 time zones, from 1980 to 2037, with 331,872 bookings around them. The times came from Python's `zoneinfo`, and prices changed daily. Every total, time out, number of days owed, charge's start and kind of refusal agreed.
- 40,000 damaged bookings, rates and clocks files, with stray quotes, commas, spaces and line breaks, against a separate reader written from README.md and NOTES.md. Each either stopped the run, or gave the same output as a clean copy of its cells. No booking was lost.
- The command line: options that are repeated, missing or misspelled, a grace of up to 2^63 minutes, `-`, one pipe given as two files, and a file name that isn't UTF-8. The last of two `--grace` options counts. `TZ` and the locale change nothing.
- What spreadsheets write: semicolons, tabs, `sep=,`, other forms of date, and rows with only a note. Classes that look alike, and a refusal with a name of 3 MB, which kept its reason.
- Output that fills up part way, a non-blocking pipe, a closed or full standard error, output added to the bookings file, and signals during a run. None of the runs that lost output ended with 0.
- A million shuffled bands and 19,996 clock changes under one rental of 2,699 years (2 s), and 200,000 bookings that run to the year 9998 on a card for one year (3 s).

### For the owner to decide
These follow README.md and NOTES.md, and the run ends with 0 and no warning. They use the example card and clocks, with a grace of 30, except where they say otherwise.

1. **Should a booking long after the last clock change get a warning?** Add a band for 2028 at 60.00 a day, and forget the clocks file. `2028-03-11 09:00` to `2028-03-12 10:00` is then billed 120.00, and nothing on the receipt looks wrong. With `2028-03-12 02:00,forward,60` listed, it's 60.00. A pickup at the skipped `2028-03-12 02:30` is billed too. A card that has run out refuses bookings, but a clocks file that has run out doesn't, and a shop meets this each year.
2. **Should a week price that's a number be questioned where weeks aren't allowed?** The row `Year,2027-01-01,2027-12-31,1,200,no` has a comma in its day price, and leaves out the empty week price. It's read as 1.00 a day, so three days cost 3.00 and not 3600.00. It takes both slips, since either alone stops the run.
3. **Should a week be able to cover a band that allows none?** `2027-12-17 09:00` to `2027-12-24 09:00` costs 330.00, as one High week over six Festive days. Picking up a day later, with the same return, costs 540.00. SPEC.md prices a week by its start, so the program is right, but customers can get round the Festive price this way.

The first review's question about a last line with no line break applies to the other two files as well, where one cut changes many bills:
- If the clocks file ends `back,6` for `back,60`, then `2027-11-06 09:00` to `2027-11-07 09:00` is billed 60.00 and not 120.00.
- If a card has `week_price` as its last column, and ends `33` for `330.00`, three days at 60.00 are billed as a week at 33.00, and not 180.00.
