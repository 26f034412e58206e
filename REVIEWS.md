# Reviews

## 2027-01-07, at 253ef99 (after the spending limit)
**No bug found.** All of this was tried on the built program.

- 2,000 random plans, most with a limit, and with many ties and free tests. Each had one long shift, and then
  three that carried over, with errors, hangs, early ends and changes of plan. A model written for this review
  agreed on every test that was chosen, grade, dropped test's reason, list of possible grades and shift's cost.
- Limits at and a cent below a grade's cost, 0 and the largest Int, and negative, fractional and repeated ones.
  Huge shifts and speeds. Repeated JSON keys. Pallets with a byte-order mark, CRs, stray quotes and odd serials.
- Reports that were cut short, doubled, mixed with progress, reached by a link, or piped in from another run.
- Full and closed outputs, each signal, a second Ctrl-C, `nohup`, and suspending the program.
- 100,000 tablets (2.5 s), 3,000 stations (0.3 s), and 16,000 tablets with a rig that errs on every other job (6 s).

### For the owner to decide
None of these breaks a rule in SPEC.md, README.md or NOTES.md, but each could hurt. Unless it says otherwise,
the input is example/plan.json and one slate-pro, T1.

1. **Faults can take a tablet's cost far past its limit.** Set the limit to 1,255, and have rig-2 err on jobs
   2 to 6. T1 gets A, its row adds up to 4,255 cents, and nothing warns of it. The ticket counts every run as
   spending, which would stop at 1,255 with a B, but then a fault would have lowered a grade. This is the open
   question in NOTES.md. Likewise with no limit and A worth 24,700, those faults spend 3,600 cents on the
   cosmetic test to add 700. Should such a tablet be left unfinished instead?
2. **A tablet that comes back is cleared on its old wipe.** Grade T1 as A. Put it on a new pallet, give it the
   defects `wipe` and `screen`, and carry that report over. It's A for resale, `wiped`, with no new run. That's
   right for a resumed pallet, but not for a tablet that was sold, used and returned. Should old runs expire?
   Editing a carried wipe from `failed` to `passed` also gave A, as README.md warns.
3. **Of two `--carry-over` options, the first is silently ignored.** Run two pallets of seven tablets for an
   hour each, which leaves five of each unfinished. With an empty pallet and `--carry-over a.json --carry-over
   b.json`, only b's five are graded. The summary says "0 unfinished", and the exit code is 0. It's 0 even if
   a.json doesn't exist. Many commands let the last option win, but here it leaves tablets behind. Should it be refused?
4. **A higher limit can give a lower grade.** Let charging and wiping be free. A (30,000 cents) requires only
   x (600), B (20,000) requires only y (500), and T1 fails x. With a limit of 500 it gets B. With 1,000 it goes
   for parts (100), since x is tried first and then y doesn't fit. Should the order of tests allow for that?
5. **Ditto marks in an ignored column can hide a tablet.** Under `serial,model,note`, the lines
   `T2,slate-pro,"` and `T3,slate-pro,"` are valid CSV for one row, with a note of two lines. So T3 isn't in the
   report, and the exit code is 0. Should a cell with a line break be refused?

## 2027-01-07, at c96e40a (a second look, at the same code)
**No bug found.** This looked where the review above didn't, again on the built program.

- 3,000 random layouts of stations and scripts of faults, on the real clock. A checker written for this review
  found no overlap, early retry, extra trial or shift that gave up too soon, and the progress matched each report.
- A shift at `--speed 1`, with a hang and a ten-minute rest. Shifts on a busy core, and with random pauses.
- 120 signals at random moments. No line of progress or tablet was lost, and each shift's cost added up.
- Progress and report sharing a file, pipe, terminal or socket, left unread for up to 70 s. The report always
  came whole, and only a TCP socket lost any progress without a signal (2 lines of 8,000). Ctrl-C in pipelines,
  and closing the terminal.
- Blank, repeated, short and huge columns, other encodings, control characters in serials, and JSON values of
  the wrong type. Each was read rightly, or refused with a clear message, apart from case 4 below.
- 5,000 models, and 1,000 idle chargers. A step takes 0.03 ms with 80 tests and 10 grades. It takes 0.85 ms with
  300 tests and 100 grades, where 2,000 tablets weren't done in two minutes, but no real plan seems that large.

### For the owner to decide
None of these breaks a rule, but each could hurt. Unless it says otherwise, the input is example/plan.json,
one slate-pro, T1, and the script `{}`.

1. **Ctrl-C loses the shift if the report is piped.** Run seven tablets with `--speed 3600 | tee report.json`,
   and press Ctrl-C after a second. That ends `tee` too, so the file is empty, and the runs (5,375 cents) can't be
   carried over. The program says that the report was lost. With `> report.json` or `tee -i`, it's whole. Carrying
   a report over into its own file also empties it, as README.md warns. Should an option write the report to a file?
2. **A test that no shift has time for is accepted.** Make cosmetic take 28,800 seconds, the shift's own length.
   T1 has earned B, but is `out_of_time`. Carried over twice more, it's the same, with no new run and no hint that
   it can never finish. Should a plan be refused if a step takes the whole shift or longer?
3. **Finishing the leftovers forgets the rest of the pallet.** With a limit of 1,255, run seven tablets for
   5,400 seconds, which grades five. Carry that over to an empty pallet, and then carry the new report over to the
   first pallet, for a full shift. The five start again, for 6,275 cents, so each has cost twice its limit, though
   its row shows 1,255. Should a report keep the runs of tablets that have left?
4. **An invisible character makes one tablet into two.** Leave T1 unfinished, and carry it over to a pallet where
   its serial ends in a no-break space (U+00A0), as pasted text may. Two rows that look like T1 are graded A, and
   the exit code is 0. An ordinary space there is refused. Should this be, and a zero-width one too?
5. **A tablet can fail a mandatory test and still be resold.** Take battery out of B's `requires`, and give T1
   that defect. It's B, for resale, with exit code 0. README.md says so, but whoever writes a plan could take
   `mandatory` to mean "must pass". Should a resale grade that leaves out a mandatory test be refused?
6. **Pausing the program can blame a sound station.** Run 300 tablets on 60 stations at `--speed 3600`, and send
   SIGSTOP and SIGCONT about 60 times, with pauses of 0.1 to 0.5 s. One shift in six had a `no_answer`, which is
   paid for, though the script has no faults. At `--speed 100000000`, five in six did. No grade changed, and a
   busy core alone caused none. Should time that the program spends paused count against a station?
