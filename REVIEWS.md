# Reviews

## 2027-01-06, at 3a4d539
**No bug was found.**

### What was tried
- 150,000 random bookings in 1,500 shops, against a model written for this review. The receipts, totals, exit codes and reasons for refusals all agreed. They had dates alone, `first` and `second`, times at the edges of the grace and of clock changes, changes at midnight and of a whole day, tied and zero prices, gaps in the card, classes, quantities, leap days, and the years 1, 1969 and 9998.
- Odd spellings of the grace, prices, dates, minutes and quantities. Names with quotes, formulas and control characters. Byte-order marks, CR and CR LF, UTF-16, Latin-1, empty files, and a file joined to itself.
- A file cut short, a link, a folder, the files swapped, and the program piped into itself. Slow input, slow readers of both outputs, and output that's closed or full.
- 3,000,000 bookings (8 s). 200,000 refusals, 200,000 classes, 16,384 columns, a million empty rows and a name of 3 MB each took under a second.

### For the owner to decide
These follow README.md and NOTES.md, but each can give a wrong bill with no warning. They use the example card and clocks, with a grace of 30.

1. **Should a column that's ignored get a warning?** Under the heading `qty`, or `quantity` with a no-break space after it, `3` is billed as one item: 60.00 and not 180.00 for 1 to 2 May. And now that a return may be a date alone, a file that keeps the time in a column of its own is billed, where it used to be refused. With a pickup of `2027-05-01 09:00`, a `return` of `2027-05-03` and a `return_time` of `17:00`, it's 120.00 and not 180.00.
2. **Should a last line with no line break get a warning?** If `A,2027-05-01 09:00,2027-05-03 17:00` is cut short just before `17:00`, it now reads as a date alone, and is billed 120.00 and not 180.00. Before there were dates alone, any cut in a return's date or time was refused.

The open question in NOTES.md about the clocks going back is as it says: `2027-11-06 09:00` to `2027-11-07` costs 120.00 for one night, and the receipt says why.

### What's called proved
Four slips were made in a scratch copy. `stet prove` caught billing by the card's first class. It passed with the other three, which the tests caught:
- `Tariff.terms` giving every booking a grace of 0. The claims get their grace from that function too, and none says that it's the one from `--grace`.
- The words "pickup" and "return" swapped in a refusal about a time.
- The wrong line number printed with a refusal.
