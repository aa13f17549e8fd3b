# Notes

## Open questions

None.

## Rules that must always hold

1. The two drivers of a pair are within their grade's tolerance at every measured frequency.
2. No driver is in two current pairs.
3. A ticketed pair is never broken up for a better match. It only ends when one of its drivers fails and is replaced.
4. A day's matching never leaves two overdue drivers waiting that could be paired, at either grade, even with `--premium-only`.
5. No driver or ticket is lost: a command is saved whole or not at all, and a ticket is saved before it's printed.
6. A driver keeps the date and the levels that it was measured with, unless it's withdrawn, is measured again as a survivor, or was on record only for an order that's cancelled.
7. No file adds a serial that's all digits and differs only in leading zeros from another on record.
8. Every shelf that an earlier release wrote still opens, with the same drivers, tickets and orders.
9. A withdrawn driver never returns to the shelf by a measurement that it was withdrawn with, while the shelf keeps its frequencies.
10. Customers come first: after any command, no driver that's waiting, or that it paired with another from the shelf, would suit an order that's still open.
11. An order stays open until it's cancelled, or filled exactly once, at its grade or better. Meanwhile neither of its drivers joins the shelf or another order.
12. After `pair --premium-only`, no two drivers that would make a premium pair are both left waiting.
13. `pair --premium-only` only writes a standard ticket to fill an order, or to keep rule 4.
14. No replacement goes by levels that a cancelled order put in doubt, unless a fresh file gives them.
15. `pair` never adds a serial that README.md lists as a spreadsheet's invention.

## Other rules

- A shelf's tolerances and days can't be changed after `init`. The defaults are 0.5 dB for premium, 1 dB for standard, 14 days of waiting and 28 of recent production. A tolerance is the same at every frequency, and days are calendar days.
- Being overdue doesn't move a driver up the queue. So new drivers may take all of its partners first, however long it has waited, and the report then says that it has none.
- With `--premium-only`, overdue drivers are only paired as standard once every premium pair has been made. They take turns in the same order, and each takes the closest that's overdue too, even if a newer driver is closer.
- The first file sets a shelf's frequencies, even one that comes with an order for a pair with no record. Later files need the same ones in the same order, until the shelf has no drivers on record. Then any other header, even one with no rows below it or with the same columns in another order, makes it forget what it had retired.
- Levels are from -1000 to 1000 dB, with at most 6 decimals. They're never rounded, and a difference of exactly the tolerance meets it.
- A serial is printable ASCII with no spaces. Case is ignored, and it's printed in capitals.
- One bad row refuses the whole file. So does a second header, as in two files that were joined, which means that no driver can be called SERIAL.
- A file with one serial twice is refused, even if one of the rows is retired.
- A known serial is skipped if its levels are the same as on record, are retired, or are those of an open order that it's the survivor in. Otherwise it refuses the file. To measure a waiting driver again, withdraw it first, which restarts its wait.
- A file is refused for an invented serial before it's refused for leading zeros, and for those before its frequencies or levels.
- On an older shelf that has both 007 and 7, a withdrawn one is no longer on record. So a file that has it is refused while the other is on record, even with new levels.
- `Skipped as withdrawn` spells each serial as the file does, in capitals.
- Ties, for a turn or a partner, go to the driver that was measured on the earlier day, and then to the lower serial.
- On a shelf that's younger than `--recent` days, the rate of production is taken over the days since its first driver.
- An option with a value is refused if it's given twice. One with no value may be repeated.
- Drivers are only paired when `pair` runs, so run it with no file on a day without production.
- `--date` can't be after today in the local time zone, or before the shelf's latest measurement, ticket or open order.
- A replacement may be a held driver. Its ticket has the best grade that it meets, so a standard pair can become premium.
- If no replacement is found, the pair stays current.
- A ticket can't be cancelled, and a pair can't be ended when both of its drivers fail.
- A survivor's fresh measurement takes the place of its old one once it has a new partner. Only then is the old one retired, and only if its levels were different.
- `replace` refuses a fresh file that gives a waiting driver other levels than are on record. That holds for a retired row too. Apart from the check of leading zeros, it ignores new drivers in that file, even a spreadsheet's inventions, and those in other pairs.
- An order's levels and grade can't be changed. To change them, cancel it and order again, at the back of the queue.
- An order takes its closest driver even if that was the only one to suit a later order.
- For a pair with no record, the file has to spell the survivor as `--survivor` does, leading zeros included.
- Neither driver of such a pair can be withdrawn while it's on record.
