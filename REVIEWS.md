# Reviews

## 2027-01-09, of 1429e94

One small bug, and five gaps for the owner. I saw no lost data, panic or wrong count.

In a mold such as ab, each letter is a cavity for that part. Parts are red, and there's no stock and
plenty of mold life, unless a case says otherwise.

### What I tried

All of it was on the built site, in Chromium.

- 117 random studios in two colors, shipped to the end in a random sequence: 188 shipments in turn,
  131 rushes and 53 refused rushes. Presses, stock, wear and "Impossible" matched a separate model.
- 774 repairs in 176 random studios with worn molds. Each changed every order's presses by just what
  the list had said.
- Escape, Cancel, a click outside, Back and a reload at the questions before shipping, rushing and
  recording. None saved anything.
- Double clicks, Back with a form half filled, a second tab's changes behind a form or a question,
  and Undo and Redo through two rushes and a fresh start.
- Odd names and numbers, the largest orders and runs, full storage, and backups that were cut short,
  reordered or edited.
- Up to 40 linked, twin or worn molds with up to 20 orders. The page never paused for much over
  0.2 s, and the slowest repair list took 16 s.

I didn't try a crash of the browser, an unreadable register, or a worker that can't be loaded.

### Bug

**1. In two colors, a plan takes a mold past its life though one as short would spare it.**

- Input: M1 is a, M2 is ab and M3 is b. Each has a life of 1,000, and they've done 850, 900 and 910
  presses. A toy takes two red a and one blue b. Open an order for 100.
- Right answer: "Ready", with 300 presses. For example, M1 runs 150 in red, M2 50 in red and 50 in
  blue, and M3 50 in blue. The Press screen agrees that those yield 100 toys, with no mold past its
  life. README.md says that such presses "go to molds with life to spare wherever that adds none,
  unless the search was cut short". Its list of what's only tested does allow that "some sparing may
  be missed", but the rule has no such exception.
- What it did: "Outlasts a mold", with 200 in red on M1, 100 in blue on M2, nothing on M3, and no
  notice of a cut-short search. Shipping leaves M1 50 presses past its life. "Set up the runs" gives
  the same plan. If M3 has done 890, the order is "Ready" with 300 presses.

### For the owner to decide

These follow README.md, or it doesn't say, but each could hurt a clerk.

1. **"Ship now" is offered where it's sure to be refused.** In the sample, Science Museum offers it
   and asks about 1,278 presses. Only after "Ship" does it say that 100 white gears are lacking. By
   then the press room may have made those runs. It's also a refusal that the ticket doesn't list.
   Should the order's screen say so beforehand?
2. **A rush can take the stock that an order ahead was promised, with no warning.** The molds are aa
   and ab, and 50 a are in stock. One, Two and Three are for 50 of toy a, 50 of b and 50 of a. One is
   "All from stock", and so is Three, on Two's surplus. "Ship now" on Three asks about 0 presses, and
   ships One's parts. One then needs 25 presses, and the total goes from 50 to 75. Should the
   question say so?
3. **A yes that's waiting can be dropped without a word.** In the studio of 40 linked molds, rename a
   toy in another tab while "Ship now" asks, and say "Ship". The question closes, and the page says
   that it's working out the queue, but not that a shipment is waiting. Load the page again in those
   few seconds, and the order stays open, with no message.
4. **A cut-short search stops the sparing of molds that have nothing to do with it.** Two molds are
   c, each with 100 presses left, and the others are aaab, aaab and abbb. One order is for 1,002 of
   toy ab and 200 of toy c. All 200 presses go on the first c, which ends 100 past its life, and its
   twin stands idle. The notice speaks only of fewer presses.
5. **A backup with a misspelled field can open with its plugs gone.** In a backup of the sample,
   change each "condition" to "conditon". It opens with no warning, every cavity works, and Pip and
   Penny is no longer impossible. It takes an edit by hand, which README.md says isn't checked.

## 2027-01-09, a second review, of 8148135

Two small bugs, and five gaps for the owner. I saw no panic or wrong count, and no saved record was
lost unasked. The code is as the first review found it, so its findings stand. Molds and toys are
written as above.

### What I tried

All of it was on the built site, in Chromium.

- 31,725 random orders in one color, for up to 1,000,000 toys from up to 7 molds, against an exact
  solver. It found no shorter plan for any, and left 18 undecided.
- 33,450 random orders in one color on worn molds. Four outlasted a mold that a plan as short would
  spare, and each of those said that its search was cut short.
- 240 random studios in three colors. The presses queued on Molds, "Past its life at", each order's
  own repair list and what a mold's cavities save together all agreed with the orders' screens. The
  Press screen's toys and losses matched a separate count.
- What the first review left. A shipment outlasted a browser that was killed just after it. An
  unreadable register was kept, even with no room for a copy. Without the worker, the queue, a rush
  and the repair list all finished, though the list took up to 19 s for 40 linked molds.
- Forms whose record another tab changed or replaced, Ctrl+Z and Ctrl+K in a form, Back from another
  site, and a note typed while the repair list was sorted again.
- Four time zones and languages, broken and invisible characters through a reload, odd addresses,
  and long names on a phone.
- Up to 208 molds, 200 orders, 12 colors or 3,000 shipments. No pause was over a second.

I didn't try another browser, a screen reader, or a change in the moment before a crash's losses
come back.

### Bugs

**1. A new order can never be saved once another tab removes a toy that was typed into it.**

- Input: in the sample, remove the order Pip and Penny. Click "New order", name it, and type 30 for
  Waddling Duck and 20 for Scurrying Mouse. In another tab, remove the toy Scurrying Mouse. Go back,
  and click "Save".
- Right answer: the form names the toy that's gone, and then lets the clerk save the rest. A refusal
  that says to retry should leave some way to succeed.
- What it did: the mouse's field vanishes, so the form shows just 30 ducks. Every "Save" says "The
  register changed meanwhile, so nothing was saved. Look again, and retry.", even after the number
  is changed. The clerk has to cancel and type the order again.

**2. Saving a part unchanged can be a step of Undo, and that erases Redo.**

- Input: in the sample, ship Harbor Toy Shop, which uses up the yellow duck shells. Ship Science
  Museum, and press Ctrl+Z. On Stock, click Duck shell's Edit and then "Save", changing nothing.
- Right answer: no step, and Redo still ships Science Museum. README.md says that "anything that
  changes nothing" isn't a step. Saving Wheel unchanged after the first shipment isn't one.
- What it did: "Saved the part.", and Redo is disabled. The next Ctrl+Z says "Undid: Saved the
  part." Duck beak and Winding key do the same after the first shipment.
- "Start empty" on an empty register is a step too. After two in a row, Ctrl+Z says "Undid: Replaced
  the register." and the register is still empty. Only a second Ctrl+Z brings it back.

### For the owner to decide

These follow README.md, or it doesn't say, but each could hurt a clerk.

1. **The question before replacing the register promises more than Undo gives.** It says "Undo works
   until you leave the page." Start empty, and add a part in a second tab. Undo is now disabled in
   the first, which was never left, and the old register can't be had back from either. README.md
   says that Undo starts over, but the clerk says yes on the question's word.
2. **A doubled space makes a second part that looks just like the first.** In the sample, add a toy,
   type `Drive  gear` with two spaces, press Enter and choose white. The picker offers only "New part
   “Drive gear”". An order for 10 is "Impossible", with "Drive gear, white: 10 needed, 0 in stock,
   and no mold has a cavity for it", though Stock shows 250. Stock lists two parts that read "Drive
   gear". A name that differs only in capitals is refused. Should this be?
3. **"Keep mine" can unplug a cavity without saying so.** Edit Racer body and add a cavity. In
   another tab, plug its cavity 2. "Save" says only "Cavities: This changed while you were editing",
   and the form shows no plug. After "Keep mine" and "Save", all three cavities work.
4. **The top repair may save nothing on any order that can be made.** The molds are aA and bB. One is
   for 1,000 of toy az, and no mold makes z. Two is for 100 of toy b. The list puts A first, with
   "Saves 500 presses", above B's 50, and doesn't say that One is impossible. After that repair the
   total is still "100 presses for 1 order". Should such a saving be marked, or ranked lower?
5. **Removing a part throws away its stock with no question.** A part that no mold or toy uses has
   5,000 in stock. "Remove" says only "Removed the part." Undo brings it back, but not after a reload.
