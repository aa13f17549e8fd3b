# Reviews

## 2027-01-09, of 5b62130

**No bug was found.**

### What was tried

All of it was on the built program.

- 60,000 random commands on 400 shelves, compared with a separate model. They mixed premium-only days, holding, ties, replacements, orders, cancellations, pairs with no record, withdrawals, repeated rows and leading zeros. Every exit code and report agreed, apart from padding, which wasn't compared. Dry runs and refusals saved nothing, and running `pair` again changed nothing.
- Odd CSV: byte-order marks, line endings, quotes, exponents, huge numbers, and joined or empty files. Also extreme tolerances, days and dates, time zones, and pipes.
- A shelf that was cut short, edited by hand or reached by a symbolic link. 100 runs under a timed kill, of which at least 6 were cut off, and 40 runs at once. No driver or ticket was lost or doubled.
- 20,000 drivers in one batch, which took 4 to 14 s, and 1,000 drivers with 500 frequencies, which took 0.3 s.

### For the owner to decide

Each of these follows from a rule or a gap in README.md or NOTES.md, so none is counted as a bug. But each wrote a ticket with no warning, and a ticket can't be cancelled. The worst is first. Shelves have the default settings, and files have the header `serial,100,1000`.

1. **Cancelling an order forgets that its survivor has drifted.** Pair `A,90,90` and `B,90,90`, with `C,89.8,90` waiting. Run `replace --failed B --order --remeasured` with `A,91,90`, then `orders --cancel 1`, then `replace --failed B --allow-standard`. That gives a premium ticket for A + C at "0.2 dB", though by A's newest measurement they're 1.2 dB apart, which isn't even standard. Cancelling is the only way to change an order's grade. Should `replace` ask for `--remeasured` after such a cancellation?
2. **A customer's driver can be paired as a new one.** On an empty shelf, `replace --failed X --survivor Y --remeasured` with `Y,90,90` finds nothing, and without `--order` records nothing. If the day's log then has `Y,90,90` and `N,90,90.1`, `pair` tickets N + Y as an ordinary new pair. The repair is then refused, since Y is on record. Should a search that fails remember the survivor's row?
3. **`replace` accepts a retired row as a fresh measurement.** A was sold at `90,90`, and repaired with C at `91,90`. With `D,89.8,90` waiting, run `replace --failed C --remeasured` with A's first file by mistake. That gives a premium ticket for A + D, which are 1.2 dB apart by A's newest measurement. Should it warn?
4. **A row that a spreadsheet has changed is a new driver.** With `202701090001,90,90` waiting, a file with `2.02701E+11,90,90` pairs that driver with itself, as premium. Likewise a withdrawn `A,90.04,90` comes back as `A,90.0,90`, and is ticketed. Should a serial in the form `2.02701E+11` be refused?
5. **A file that's cut off inside its last number is accepted.** With `A,90,90`, and `B,90,90.9` cut to `B,90,90`, A + B get a premium ticket though they're 0.9 dB apart. The whole file is then refused. The owner has accepted this risk before.
6. **`--premium-only` writes standard tickets for overdue drivers.** `F,85,85` and `G,85.7,85.1` wait on the first day, and get a standard ticket 14 days later. On a shelf with `--wait 0` they get it at once. This is the open question in NOTES.md.
7. **A shelf with no drivers can forget a withdrawal.** Withdraw the only driver, `A,90,90`, and give `pair` a file that's just `serial,1000,100`. A's old row then joins the shelf again, and is ticketed with `B,90.1,90.2`.

## 2027-01-09, of 4238c68

**No bug was found.** This review looked where the one above didn't.

### What was tried

All of it was on the built program.

- Five earlier releases, built from ab75cb7, 1a54e3c, 7e92198, 6c09cc8 and ac1ca7d. Each ran 2,400 random commands that it knows, and today's program ran each command on a copy of the same shelf. Every exit code and report was the same. The four from before orders refuse today's shelf, and leave it as it is.
- A save that fails for lack of room, a full or closed output, and a shelf that's replaced, overwritten or deleted during a run. No ticket was printed that wasn't saved. Also a shelf that's a pipe, a folder or a broken link.
- 4,688 odd serials, with every allowed character and one of 100,000 letters, which all read back from the shelf. UTF-16, semicolons, decimal commas, empty cells and control characters were all refused.
- Options that are repeated, misplaced, shortened or empty. A flag with no value, as in `--dry-run --dry-run`, is taken as given once, though NOTES.md says that an option that's given twice is refused. That does no harm, and one with a value is refused.
- 20,000 nearly identical drivers in one batch took 8 s, and 200 with 16,384 frequencies took 0.4 s. After 100 days of 500 drivers with 480 frequencies, a day took 3 s and about 740 MB.

### For the owner to decide

These are in addition to the seven above, with the same settings and header. Each follows from a rule or a gap in README.md or NOTES.md, so none is counted as a bug. The worst is first.

1. **A driver that was reported as failed can be ticketed again.** A failure is forgotten if `replace` finds nothing, or if its order is cancelled.
   - Pair `A,90,90` and `B,90,90`. `replace --failed B` finds nothing. Add `C,90.2,90`, and when A fails too, `replace --failed A` gives a premium ticket for the dead B + C. With an order for B, that's refused only until the order is cancelled.
   - Take a log with `Y,90,90`, `X,90,88` and `N,90,88.1`, and run `replace --failed X --survivor Y --order --remeasured` with it. `pair` refuses that log, since X has failed. After `orders --cancel 1`, it skips Y's row, but sells the failed X with N as a new premium pair.

   Should a reported failure be remembered?
2. **A spreadsheet's summary row is a driver.** A file with `A,90,90`, `B,90.8,90` and `Average,90.4,90` gives a premium ticket for A + AVERAGE, and leaves B with no partner. The ticket can't be cancelled, so A never returns to the shelf. A serial of `#N/A` is ticketed too, and so are two rows of `0,0` from a dead microphone. Should a shelf have a form for its serials, or a range for its levels?
3. **Leaving out `--shelf` mixes two models.** With `W1,90,90` waiting in shelf.json, `pair` on another model's `T1,90.1,90` tickets T1 + W1. Giving that file to the right shelf then pairs T1 again, with `T2,90.1,90`. Both are "Ticket 1", and neither names its shelf. Should tickets name the model?
4. **An order goes by its own levels, even after `replace` has read newer ones.** A's order is open at `90,90`. Another pair's `replace --remeasured` is given a file that also has `A,92,90`, and ignores that row. `C,90,90` then fills the order as premium, though it's 2 dB from A's newest measurement. Should `replace` refuse such a file, as it does for a waiting driver?
5. **An older copy of a shelf puts a driver in two pairs.** With `A,90,90` waiting, back up the shelf, pair A with `B,90,90`, and restore the backup. `C,90,90` then gets a second "Ticket 1", for A + C. A second name made by a hard link does the same, since a save leaves it with the old records. README.md says to back up, but not what to do after restoring. An edit to a waiting driver's levels isn't noticed either.
6. **A driver that was withdrawn under an early release comes back.** Withdraw `A,90,90` with 7e92198. Today's program, given A's old row and `B,90,90`, tickets A + B. This only matters if such a release was used.
7. **A premium customer's second repair can be standard without asking.** Pair `A,90,90` and `B,90,90`, with `C,90.8,90` and `D,91.6,90` left waiting by `--premium-only`. After `replace --failed B --allow-standard`, a plain `replace --failed A` gives a standard ticket for C + D. Should the grade that was first sold still count?
8. **One order can take the only driver that suits another.** Orders 1 and 2 need premium partners for `90,90` and `90.6,90`. Given `C,90.2,90` and `D,89.7,90`, order 1 takes C, and order 2 and D both wait, though both orders could have been filled. The owner asked for this rule.
