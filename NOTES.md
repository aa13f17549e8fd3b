# Notes

## Open questions

SPEC.md is a short brief, so these were decided here. The owner may want other answers.

- **What about a pair that was sold before this program was used?** It has no record, so no replacement can be found for it.
- **Should a customer who's waiting for a replacement come before new pairs?** Not as it's built. If `replace` finds nothing, the request isn't remembered, and the next `pair` may ticket two drivers together that would each have suited the survivor. The way round is to give `pair` a file with just one of them, and then run `replace`. The alternative is to keep the request, and serve it first each day.
- **Should there be a way to cancel a ticket?** There's none. So a ticket stands even if it came from a bad measurement, from a file that was given to the wrong shelf, or from naming the wrong driver as failed. Nor can a pair be ended when both of its drivers fail.
- **May a running log have both a driver's retired row and its new one?** No. A file with one serial twice is refused before anything is skipped, so the old row has to be deleted from it. The alternative is to skip the retired rows first.

## Rules that must always hold

1. The two drivers of a pair are within their grade's tolerance at every measured frequency.
2. No driver is in two current pairs.
3. A ticketed pair is never broken up for a better match. It only ends when one of its drivers fails and is replaced.
4. A day's matching never leaves two overdue drivers waiting that could be paired.
5. No driver or ticket is lost: a command is saved whole or not at all, and a ticket is saved before it's printed.
6. A driver keeps the date and the levels that it was measured with, unless it's withdrawn, or measured again as a survivor.
7. No file adds a serial that's all digits and differs only in leading zeros from another on record.
8. Every shelf that an earlier release wrote still opens, with the same drivers and tickets.
9. A withdrawn driver never returns to the shelf by a measurement that it was withdrawn with, while the shelf keeps its frequencies.

## Other rules

- A shelf's tolerances and days can't be changed after `init`. The defaults are 0.5 dB for premium, 1 dB for standard, 14 days of waiting and 28 of recent production. A tolerance is the same at every frequency, and days are calendar days.
- Being overdue doesn't move a driver up the queue. So new drivers may take all of its partners first, however long it has waited, and the report then says that it has none.
- The first file sets a shelf's frequencies. Later files need the same ones in the same order, until the shelf has no drivers on record. Then any other header, even one with no rows below it or with the same columns in another order, makes it forget what it had retired.
- Levels are from -1000 to 1000 dB, with at most 6 decimals. They're never rounded, and a difference of exactly the tolerance meets it.
- A serial is printable ASCII with no spaces. Case is ignored, and it's printed in capitals.
- One bad row refuses the whole file. So does a second header, as in two files that were joined, which means that no driver can be called SERIAL.
- A known serial is skipped if its levels are the same as on record, or are retired, and refuses the file otherwise. To measure a waiting driver again, withdraw it first, which restarts its wait.
- A file is refused for leading zeros before it's refused for its frequencies or levels.
- On an older shelf that has both 007 and 7, a withdrawn one is no longer on record. So a file that has it is refused while the other is on record, even with new levels.
- `Skipped as withdrawn` spells each serial as the file does, in capitals.
- Ties, for a turn or a partner, go to the driver that was measured on the earlier day, and then to the lower serial.
- On a shelf that's younger than `--recent` days, the rate of production is taken over the days since its first driver.
- An option that's given twice is refused.
- Drivers are only paired when `pair` runs, so run it with no file on a day without production.
- `--date` can't be after today in the local time zone, or before the shelf's latest measurement or ticket.
- A replacement may be a held driver. Its ticket has the best grade that it meets, so a standard pair can become premium.
- If no replacement is found, nothing is recorded, and the pair stays current.
- A survivor's fresh measurement takes the place of its old one once it has a new partner. Only then is the old one retired, and only if its levels were different.
- `replace` refuses a fresh file that gives a waiting driver other levels than are on record. That holds for a retired row too. Apart from the check of leading zeros, it ignores new drivers in that file, and those in other pairs.
