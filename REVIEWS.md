# Reviews

## 2027-01-07, at 253ef99 (after the spending limit)
**No bug found.** All of this was tried on the built program.

- 2,000 random plans, most with a limit, and with many ties and free tests. Each had one long shift, and then
  three that carried over, with errors, hangs, early ends and changes of plan. A model written for this review
  agreed on every test that was chosen, grade, dropped test's reason, list of possible grades and shift's cost.
- Limits at and a cent below a grade's cost, 0 and the largest Int, and negative, fractional and repeated ones.
  Huge shifts and speeds. Repeated JSON keys. Pallets with a byte-order mark, CRs, stray quotes and odd serials.
- Reports that were cut short, doubled, mixed with progress, reached by a link, or piped in from another run.
- Full and closed outputs, each signal, a second Ctrl-C, `nohup`, and suspending the program.
- 100,000 tablets (2.5 s), 3,000 stations (0.3 s), and 16,000 tablets with a rig that errs on every other job (6 s).

### For the owner to decide
None of these breaks a rule in SPEC.md, README.md or NOTES.md, but each could hurt. Unless it says otherwise,
the input is example/plan.json and one slate-pro, T1.

1. **Faults can take a tablet's cost far past its limit.** Set the limit to 1,255, and have rig-2 err on jobs
   2 to 6. T1 gets A, its row adds up to 4,255 cents, and nothing warns of it. The ticket counts every run as
   spending, which would stop at 1,255 with a B, but then a fault would have lowered a grade. This is the open
   question in NOTES.md. Likewise with no limit and A worth 24,700, those faults spend 3,600 cents on the
   cosmetic test to add 700. Should such a tablet be left unfinished instead?
2. **A tablet that comes back is cleared on its old wipe.** Grade T1 as A. Put it on a new pallet, give it the
   defects `wipe` and `screen`, and carry that report over. It's A for resale, `wiped`, with no new run. That's
   right for a resumed pallet, but not for a tablet that was sold, used and returned. Should old runs expire?
   Editing a carried wipe from `failed` to `passed` also gave A, as README.md warns.
3. **Of two `--carry-over` options, the first is silently ignored.** Run two pallets of seven tablets for an
   hour each, which leaves five of each unfinished. With an empty pallet and `--carry-over a.json --carry-over
   b.json`, only b's five are graded. The summary says "0 unfinished", and the exit code is 0. It's 0 even if
   a.json doesn't exist. Many commands let the last option win, but here it leaves tablets behind. Should it be refused?
4. **A higher limit can give a lower grade.** Let charging and wiping be free. A (30,000 cents) requires only
   x (600), B (20,000) requires only y (500), and T1 fails x. With a limit of 500 it gets B. With 1,000 it goes
   for parts (100), since x is tried first and then y doesn't fit. Should the order of tests allow for that?
5. **Ditto marks in an ignored column can hide a tablet.** Under `serial,model,note`, the lines
   `T2,slate-pro,"` and `T3,slate-pro,"` are valid CSV for one row, with a note of two lines. So T3 isn't in the
   report, and the exit code is 0. Should a cell with a line break be refused?
