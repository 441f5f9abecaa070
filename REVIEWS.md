# Reviews

## 2027-01-09, of 1429e94

One small bug, and five gaps for the owner. I saw no lost data, panic or wrong count.

In a mold such as ab, each letter is a cavity for that part. Parts are red, and there's no stock and
plenty of mold life, unless a case says otherwise.

### What I tried

All of it was on the built site, in Chromium.

- 117 random studios in two colors, shipped to the end in a random sequence: 188 shipments in turn,
  131 rushes and 53 refused rushes. Presses, stock, wear and "Impossible" matched a separate model.
- 774 repairs in 176 random studios with worn molds. Each changed every order's presses by just what
  the list had said.
- Escape, Cancel, a click outside, Back and a reload at the questions before shipping, rushing and
  recording. None saved anything.
- Double clicks, Back with a form half filled, a second tab's changes behind a form or a question,
  and Undo and Redo through two rushes and a fresh start.
- Odd names and numbers, the largest orders and runs, full storage, and backups that were cut short,
  reordered or edited.
- Up to 40 linked, twin or worn molds with up to 20 orders. The page never paused for much over
  0.2 s, and the slowest repair list took 16 s.

I didn't try a crash of the browser, an unreadable register, or a worker that can't be loaded.

### Bug

**1. In two colors, a plan takes a mold past its life though one as short would spare it.**

- Input: M1 is a, M2 is ab and M3 is b. Each has a life of 1,000, and they've done 850, 900 and 910
  presses. A toy takes two red a and one blue b. Open an order for 100.
- Right answer: "Ready", with 300 presses. For example, M1 runs 150 in red, M2 50 in red and 50 in
  blue, and M3 50 in blue. The Press screen agrees that those yield 100 toys, with no mold past its
  life. README.md says that such presses "go to molds with life to spare wherever that adds none,
  unless the search was cut short". Its list of what's only tested does allow that "some sparing may
  be missed", but the rule has no such exception.
- What it did: "Outlasts a mold", with 200 in red on M1, 100 in blue on M2, nothing on M3, and no
  notice of a cut-short search. Shipping leaves M1 50 presses past its life. "Set up the runs" gives
  the same plan. If M3 has done 890, the order is "Ready" with 300 presses.

### For the owner to decide

These follow README.md, or it doesn't say, but each could hurt a clerk.

1. **"Ship now" is offered where it's sure to be refused.** In the sample, Science Museum offers it
   and asks about 1,278 presses. Only after "Ship" does it say that 100 white gears are lacking. By
   then the press room may have made those runs. It's also a refusal that the ticket doesn't list.
   Should the order's screen say so beforehand?
2. **A rush can take the stock that an order ahead was promised, with no warning.** The molds are aa
   and ab, and 50 a are in stock. One, Two and Three are for 50 of toy a, 50 of b and 50 of a. One is
   "All from stock", and so is Three, on Two's surplus. "Ship now" on Three asks about 0 presses, and
   ships One's parts. One then needs 25 presses, and the total goes from 50 to 75. Should the
   question say so?
3. **A yes that's waiting can be dropped without a word.** In the studio of 40 linked molds, rename a
   toy in another tab while "Ship now" asks, and say "Ship". The question closes, and the page says
   that it's working out the queue, but not that a shipment is waiting. Load the page again in those
   few seconds, and the order stays open, with no message.
4. **A cut-short search stops the sparing of molds that have nothing to do with it.** Two molds are
   c, each with 100 presses left, and the others are aaab, aaab and abbb. One order is for 1,002 of
   toy ab and 200 of toy c. All 200 presses go on the first c, which ends 100 past its life, and its
   twin stands idle. The notice speaks only of fewer presses.
5. **A backup with a misspelled field can open with its plugs gone.** In a backup of the sample,
   change each "condition" to "conditon". It opens with no warning, every cavity works, and Pip and
   Penny is no longer impossible. It takes an edit by hand, which README.md says isn't checked.
