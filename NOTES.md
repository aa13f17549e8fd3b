# Notes

## Rules that must always hold

1. The two drivers of a pair are within their grade's tolerance at every measured frequency.
2. No driver is in two current pairs, and a ticketed pair is never broken up for a better match. It only ends when one of its drivers fails and is replaced.
3. A day's matching never leaves two overdue drivers waiting that could be paired, at either grade, even with `--premium-only`.
4. `pair --premium-only` leaves no two drivers waiting that would make a premium pair, and only writes a standard ticket to fill an order or to keep rule 3.
5. No driver or ticket is lost: a command is saved whole or not at all, and a ticket is saved before it's printed.
6. Every shelf that an earlier release wrote still opens, with the same drivers, tickets and orders.
7. A driver keeps the date and the levels that it was measured with, unless it's withdrawn, is measured again as a survivor, or was on record only for an order that's cancelled.
8. A withdrawn driver never returns to the shelf by a measurement that it was withdrawn with, while the shelf keeps its frequencies.
9. No file adds a serial that's all digits and differs only in leading zeros from another on record, and `pair` never adds one that README.md lists as a spreadsheet's invention.
10. Customers come first: after any command, no driver that's waiting, or that it paired with another from the shelf, would suit an order that's still open.
11. An order stays open until it's cancelled, or filled exactly once, at its grade or better. Meanwhile neither of its drivers joins the shelf or another order.
12. No replacement goes by levels that a cancelled order put in doubt, unless a fresh file gives them.

## Other rules

### Files

- Levels are from -1000 to 1000 dB, with at most 6 decimals. They're never rounded, and a difference of exactly the tolerance meets it.
- A serial is printable ASCII with no spaces. Case is ignored, and it's printed in capitals. `Skipped as withdrawn` gives it the leading zeros that the file does.
- The first file sets a shelf's frequencies, even one that comes with an order for a pair with no record. Later files need the same ones in the same order, until the shelf has no drivers on record. Then any other header sets new ones, even with no rows below it or with the same columns in another order.
- One fault refuses the whole file, and the first of these is the one that's reported:
  1. It has a bad row, one serial twice (even if one row is retired), or a second header, as in two files that were joined. So no driver can be called SERIAL.
  2. It has an invented serial. `replace` ignores those.
  3. It has a new serial that differs from another only in leading zeros. On an older shelf that has both 007 and 7, a withdrawn one counts as new, whatever its levels.
  4. It has other frequencies.
  5. It gives a driver other levels than are on record. `pair` allows that only in the rows that README.md says it skips. `replace` only looks at waiting drivers here, but refuses even a retired row for one of those, and otherwise ignores new drivers and those in other pairs.
- To measure a waiting driver again, withdraw it first, which restarts its wait.

### Pairing

- Being overdue doesn't move a driver up the queue. So new drivers may take all of its partners first, however long it has waited, and the report then says that it has none.
- When a premium-only day pairs overdue drivers as standard, they take turns in the usual order, and each passes over a newer driver even if it's closer.
- Ties, for a turn or a partner, go to the driver that was measured on the earlier day, and then to the lower serial.
- Days are calendar days. On a shelf that's younger than `--recent` days, the rate of production is taken over the days since its first driver.

### Repairs

- A replacement may be a held driver. Its ticket has the best grade that it meets, so a standard pair can become premium.
- A ticket can't be cancelled, and a pair can't be ended when both of its drivers fail.
- A survivor's old measurement is only retired once it has a new partner, and only if its fresh levels are different.
- To change an order's levels or grade, cancel it and order again, at the back of the queue.
- An order takes its closest driver even if that was the only one to suit a later order.
- For a pair with no record, the file has to spell the survivor as `--survivor` does, leading zeros included. Neither driver can be withdrawn while it's on record.

### Options

- An option with a value is refused if it's given twice. One with no value may be repeated.
- `--date` can't be after today in the local time zone, or before the shelf's latest measurement, ticket or open order.
