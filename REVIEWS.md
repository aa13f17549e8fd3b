# Reviews

## 2027-01-09, of 5b62130

**No bug was found.**

### What was tried

All of it was on the built program.

- 60,000 random commands on 400 shelves, compared with a separate model. They mixed premium-only days, holding, ties, replacements, orders, cancellations, pairs with no record, withdrawals, repeated rows and leading zeros. Every exit code and report agreed, apart from padding, which wasn't compared. Dry runs and refusals saved nothing, and running `pair` again changed nothing.
- Odd CSV: byte-order marks, line endings, quotes, exponents, huge numbers, and joined or empty files. Also extreme tolerances, days and dates, time zones, and pipes.
- A shelf that was cut short, edited by hand or reached by a symbolic link. 100 runs under a timed kill, of which at least 6 were cut off, and 40 runs at once. No driver or ticket was lost or doubled.
- 20,000 drivers in one batch, which took 4 to 14 s, and 1,000 drivers with 500 frequencies, which took 0.3 s.

### For the owner to decide

Each of these follows from a rule or a gap in README.md or NOTES.md, so none is counted as a bug. But each wrote a ticket with no warning, and a ticket can't be cancelled. The worst is first. Shelves have the default settings, and files have the header `serial,100,1000`.

1. **Cancelling an order forgets that its survivor has drifted.** Pair `A,90,90` and `B,90,90`, with `C,89.8,90` waiting. Run `replace --failed B --order --remeasured` with `A,91,90`, then `orders --cancel 1`, then `replace --failed B --allow-standard`. That gives a premium ticket for A + C at "0.2 dB", though by A's newest measurement they're 1.2 dB apart, which isn't even standard. Cancelling is the only way to change an order's grade. Should `replace` ask for `--remeasured` after such a cancellation?
2. **A customer's driver can be paired as a new one.** On an empty shelf, `replace --failed X --survivor Y --remeasured` with `Y,90,90` finds nothing, and without `--order` records nothing. If the day's log then has `Y,90,90` and `N,90,90.1`, `pair` tickets N + Y as an ordinary new pair. The repair is then refused, since Y is on record. Should a search that fails remember the survivor's row?
3. **`replace` accepts a retired row as a fresh measurement.** A was sold at `90,90`, and repaired with C at `91,90`. With `D,89.8,90` waiting, run `replace --failed C --remeasured` with A's first file by mistake. That gives a premium ticket for A + D, which are 1.2 dB apart by A's newest measurement. Should it warn?
4. **A row that a spreadsheet has changed is a new driver.** With `202701090001,90,90` waiting, a file with `2.02701E+11,90,90` pairs that driver with itself, as premium. Likewise a withdrawn `A,90.04,90` comes back as `A,90.0,90`, and is ticketed. Should a serial in the form `2.02701E+11` be refused?
5. **A file that's cut off inside its last number is accepted.** With `A,90,90`, and `B,90,90.9` cut to `B,90,90`, A + B get a premium ticket though they're 0.9 dB apart. The whole file is then refused. The owner has accepted this risk before.
6. **`--premium-only` writes standard tickets for overdue drivers.** `F,85,85` and `G,85.7,85.1` wait on the first day, and get a standard ticket 14 days later. On a shelf with `--wait 0` they get it at once. This is the open question in NOTES.md.
7. **A shelf with no drivers can forget a withdrawal.** Withdraw the only driver, `A,90,90`, and give `pair` a file that's just `serial,1000,100`. A's old row then joins the shelf again, and is ticketed with `B,90.1,90.2`.
