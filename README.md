# Toy Mold Register

A page for the production clerk of a windup toy studio. It keeps the molds, toys, stock and orders,
and works out how many whole toys a molding run yields when some cavities are plugged. There's no
server: the register stays in the browser, and a first visit opens a sample studio.

It's written in Stet, whose pages are experimental. It has only been tried in Chromium.

    stet run --watch    # serves it at http://127.0.0.1:8080
    stet prove          # proves the claims
    stet test           # runs the tests, many of them in Chromium
    stet release        # writes the site to site/dist

`stet build && python3 slow/linked_studio.py` times a large studio's queue, repairs and rush
shipments in Chromium.

Each screen has its own address, so a host has to answer an unknown path with index.html.

## Using it

- **Press.** Pick a toy and set each run's presses. You see the whole toys, the scarcest part, and
  what the plugs cost. "Record these runs" puts the parts in stock and wears the molds.
- **Orders** is the queue, where each can be moved earlier, later or to the front. Open one for its
  presses from each mold, its surplus and the mold life that it uses. "Mold and ship" records all
  that, and leaves the surplus in stock. "Ship now" does so for an order that's further down.
- **Repairs** ranks the plugged cavities by the presses that they'd save, and points out molds whose
  cavities save more together than apart.
- **Molds, Toys and Stock** hold the records. Wherever a mold is drawn, click a cavity to plug or
  repair it. Molds also shows the presses that are queued on each, and the order that takes it past
  its life.

Ctrl+K finds an order. The box at the top right downloads or opens a backup, or starts an empty
register.

Ctrl+Z takes back your latest step and no other, and Undo and Redo each say what they did.

- A step is a change to the register, such as moving an order, or to a toy's runs: adding or
  removing a run, changing its color or presses, or "Set up the runs". One drag of a slider is one
  step.
- Choosing a toy and "Count the stock too" aren't steps.
- What changes nothing leaves Undo and Redo as they were, in every tab. That goes for saving a record
  unchanged, for a drag that comes back to where it began, and for replacing the register if that
  leaves the register, its sample notice and the runs as they were.
- A message's Undo button goes as soon as there's a later step.
- Undo goes back 100 steps. It starts over at a reload, or when another tab changes the register or
  the runs, so it never erases that tab's work.
- In a text field, Ctrl+Z undoes the typing.

## Rules beyond the brief

- **The open orders are one queue.** A new order goes last, and an edited one keeps its place. An
  older register or backup opens in the sequence that it was listed in.
- **Each order is planned for its own fewest presses, on the stock and mold wear that the orders
  ahead will leave,** surplus included. It says so wherever those aren't today's counts. So no part
  is promised twice, and no plan depends on the orders behind it. The Press and Stock screens keep
  to today's stock.
- **An impossible order keeps its place,** and still shows the presses for its other parts. It
  takes, makes and wears nothing for those behind, and isn't in the totals on Orders and Molds.
- **"Mold and ship" is only for the first possible order,** and changes no figure of those behind
  it. It's refused if, while the question was open, the order lost its turn or its runs changed.
- **"Ship now" ships a later possible order out of its turn,** with just the runs on its screen. They
  go on today's molds and stock. The others keep their sequence, and are planned again.
  - It's disabled if those runs and today's stock don't cover the order, as when it counts on the
    surplus of an order ahead. The sample's Science Museum does. The screen says what's lacking, and
    so does the refusal if a shortfall comes up while the question is open.
  - It's refused if, while the question was open, the order was changed or closed, became impossible
    in its place, or got other runs. Each refusal says which.
  - A run is the same if it has the same mold, color and presses, and no cavity of that mold has
    been changed, plugged or repaired. The mold's name, life, wear and notes of damage don't matter,
    and nor does the order's place.
  - If a large studio changed meanwhile, the yes waits for the queue to be worked out again, and the
    page goes on answering. If you've left the order's screen by then, you stay where you are.
- **A repair is judged by comparing the whole queue with the same queue after it.**
  - A cavity holds up each order that, in its place, is short of its part. It then ranks first, even
    if the order lacks another part too.
  - Its saving is the net over the orders that are short of the same parts, in the same colors, both
    ways, or of none. A net loss ranks below no saving.
  - A mold is pointed out if its cavities together save some presses, and more than they do apart.
  - An order's own list has the repairs that save it presses or supply a part that it's short of,
    with that order's figures alone.
- **A mold past its life is a warning, and doesn't stop an order.** Plans go for the fewest presses,
  even on such a mold. But no plan as short takes one mold less far past its life without taking
  another further past its own. A mold's presses in all colors count together.
  - If a plan outlasts a mold and the search had to stop, the order and "Set up the runs" say that a
    mold might have been spared. That's rare in a small studio, and common where dozens of worn molds
    share parts in several colors.
- **Ties among molds with life to spare needn't go by wear.**
- **Molds that make the same part share the work.** If the search for the fewest presses is cut
  short, the order and "Set up the runs" say so. So does the repair list, if any figure on it rests
  on such a search, including what cavities save together. A figure rests on the searches of all the
  possible orders ahead too.
- **Saving a mold's form never plugs or repairs a cavity that the mold keeps.** Each is saved as it
  now is, with its latest note of damage, even if its number has changed. If another tab has also
  added or removed cavities, "Save" saves nothing and says why. The form then shows the cavities as
  they're saved, with its other fields as typed.
- **Names of parts, molds or toys are the same** if they differ only in capitals, in spaces at either
  end, or in how many spaces stand between words. A no-break space is a space. Orders may share a
  name. An older register or backup with such twins opens with both, and each can be saved under
  exactly the name that it has.
- **Escape or a reload discards a form.**
- **The question before shipping needn't follow another tab's changes.**
- **An unreadable register is kept until you discard it.** A notice stays, through changes, opened
  backups and reloads, and offers to download the text exactly as it was saved. If this happens
  twice, the later text is offered, and "Discard it" discards both.
- **The queue's figures are never out of date.** For a large studio, Orders, Molds and an order's
  screen say "Working out the queue…" in their place, and go on answering. That takes about two
  seconds for 40 linked molds and 20 orders. Orders can be moved meanwhile, but not shipped. A studio
  like the sample gets its figures at once.
- **A repair list that's shown as finished is that of the register as it now is.** It takes about
  half a minute for 40 linked molds, 20 plugged cavities and 20 orders. Meanwhile the page goes on
  answering, and says "Working out the repairs…", and the earlier rows stay without their figures.
  The work starts over after any change but a note of the damage, and when you come back to the
  screen. A studio like the sample gets its list at once. If the browser can't load the worker that
  does the work, the page waits for the list.

## Limits

There are twelve colors. A mold has up to 64 cavities, a toy takes up to 99 of a part, and an order
has up to 1,000,000 of a toy.

- A rush can take stock that an order ahead was promised, and its question doesn't say so.
- While a yes to "Ship now" waits for the queue, nothing says that it's waiting, and a reload drops
  it without a word.
- If the search for an order's fewest presses is cut short, none of its molds is spared, even those
  that have nothing to do with that search.
- A backup whose fields were misspelled by hand can open without what they held, such as its plugs.
- A new order can't be saved once another tab removes a toy that was typed into it, so it has to be
  canceled and typed again.
- The question before replacing the register says that Undo works until you leave the page, but a
  change in another tab ends that too, and the old register is then gone.
- A repair's saving may be on an impossible order alone, and the list doesn't say so.
- Removing a part throws away its stock with no question, and only Undo brings it back.

## What's proved and what's tested

The rules below are **proved** for every input, of the calculations in site/src/rules. The proofs
don't cover what a calculation is given, or how its answer is shown. So picking out the orders
ahead of an order, adding up a plan's presses and drawing the screens are only tested. Nor do they
say that a calculation never panics.

**Parts and toys**

- A press makes one part in each working cavity. A plugged cavity yields nothing, and a run never
  yields two colors. A run that was worked out before one of its mold's cavities was plugged can't
  be recorded or shipped.
- For each part in each color, stock plus parts made equals parts used plus surplus, exactly. No
  part that's needed or made is left out of that account, for an order or for the Press screen.
- The count of whole toys is exact: there are parts for that many, and not for one more. So is the
  number of toys that each part is enough for.

**An order's plan**

- An order is impossible exactly when a part that it needs has neither enough stock nor a working
  cavity, and those are the parts that it's short of. Otherwise its plan supplies every part.
- No run could lose a press without some part falling short. That no other plan is shorter, or
  spares a worn mold, is only tested.
- A plan is marked as cut short exactly when its search reports that it stopped early. That the
  search always reports this is only tested.
- The molds that a plan is said to wear out are just those that it runs and leaves past their life.

**The queue**

- No part is promised twice. Each order starts from today's stock, plus all that the possible orders
  ahead make, less all that they use, and no count ever goes below zero. Its molds are aged by just
  the presses of those orders. A rush can still take stock that an order ahead was to have, and that
  order is then planned again.
- An order's plan goes by the orders ahead of it, and never by those behind.
- Shipping the first possible order leaves just the stock and molds that the queue had counted on,
  and from those the orders behind get the same plans. Each half is proved, and the two together are
  tested.
- The total on Orders and the presses queued on a mold count the possible orders, and no others.
  "Past its life at" names the first of them that runs the mold and leaves it past its life.
- A move puts an order in the place that's asked for, and changes no order. The others keep their
  sequence when one is moved, removed or shipped. A new order goes last, and an edited one stays put.

**Shipping and recording runs**

- The stock changes by just what was made and used, and each mold ages by just the presses of its
  own runs. That goes for a rush too, which adds no wear or surplus of the orders ahead.
- Shipping, in turn or not, closes that order and no other, and adds it to the history.
- If a shipment or a recording is refused, nothing changes. Each is refused if a count would pass
  999,999,999, and otherwise just as follows.
- "Record these runs" goes through unless one of their molds has changed or gone.
- "Mold and ship" goes through if the order is unchanged, is the first possible one, and still has
  the same runs. Here and in recording, any change to a run's mold counts, even to its name or a
  note of the damage.
- "Ship now" goes through if the order is unchanged, its latest plan is possible and has the same
  runs, their molds still have the same cavities, and today's stock and those runs cover it.
  Finding that latest plan is only tested.
- What's found lacking for a rush is just what today's stock and its runs leave short, part by part.

**Records and repairs**

- Plugging or repairing a cavity changes that cavity alone. Saving or removing a record, or setting
  a count, changes that one alone, except that a part's stock goes with it. When any of these
  changes is refused, nothing changes.
- When a mold is saved from its form, each cavity that's kept has the part, plug and note that the
  register then has at its old number, and those that are added work. That those are the cavities
  which the clerk kept, and noticing that another tab has added or removed some, are only tested.
- No mold, toy, stock or order refers to a part or a toy that isn't in the register.
- Ranking the repairs lists each plugged cavity once, and no working one. They're sorted by how many
  orders each is said to hold up, and then by the presses that it's said to save. Those figures are
  only tested, and so is which cavities an order's own list keeps.

One rule is proved of the whole page: it never ships, records runs, replaces the register or
discards an unreadable one unless the clerk has said yes to a question. Undo and Redo don't ask
again. What the question says is only tested.

These are **checked at run time**.

- A saved register or a backup is refused as it's read if it refers to a missing part or toy, or a
  mold, toy, stock or order has a number that's out of range. A backup is also refused if it lacks
  any of parts, stock, molds, toys, orders or shipments, though they may be empty. Text that's been
  edited by hand isn't checked further.
- Indexes and sums that the compiler couldn't prove safe. One that fails is a panic, and not a wrong
  figure.

These are **only tested**.

- That a plan has the fewest presses of all unless it's marked as cut short, and that the search
  notices when it runs out of branches. Plans are compared with trying every possibility on small
  studios, and the search with known best answers in the millions. A mistake in it could cost
  presses, but couldn't break the rules above.
- That no mold goes further past its life than a plan as short requires, unless the page says that
  it might have been spared. That's compared with every way to share the presses on small studios, in
  up to three colors, and with known answers in the millions.
- The figures that the repair list is ranked by, what it says of each order, and what a mold's
  cavities save together. They're compared with making the repair and shipping each order in turn,
  with several colors, toys and orders, with stock that they compete for, and where the search is cut
  short. There a saving is the gap between the two queues that were found, which may not be the best.
- The toys that are lost to plugged cavities, and how much of a surplus is newly molded.
- When saving or removing a record is refused, as for a name that's taken or a part that's in use.
- That the queue's figures and a finished repair list are never out of date, and that the page
  answers while they're worked out.
- That "Ship now" agrees to the runs on the screen, and compares them with the plan of the register
  as it's then saved. Also where it's offered or disabled, the reason that a refusal gives, and that
  a rush makes no other order possible or impossible.
- That the queue's sequence outlasts a reload and a backup, and when an order says that its counts
  aren't today's.
- What the screens add up and draw, including the notice that a search was cut short. Their main
  figures, lists and bars are read back, and compared with answers worked out by hand.
- That nothing but "Discard it" loses an unreadable register, and that the latest one is offered.
- The forms, Undo, backups, two tabs at once, and that what's saved outlasts a crash of the browser.

## The code

| In site/src | |
|-|-|
| rules/ | The rules and their claims, with no state or views. `search` proposes presses, `sparing` moves them off worn molds, and `cover` settles them. `queue` plans the orders in turn, and `replan` does so again for a repair |
| studio.stet, bench.stet | The saved register with its Undo, and the runs that are being tried |
| planning.stet, ranking.stet | Keep the queue's plans and a repair list up to date, in a worker if they may be slow |
| backup.stet, unreadable.stet | Backups, and the text of a register that couldn't be read |
| screens/, forms/, pieces/ | The views |

It uses Stet's look, data table, dialogs, toasts, menus, tooltips, combobox, shortcuts, file button,
icons and undo. Three parts that might have fit were left. The combobox's MultiSelect holds each option
once, where a mold has many cavities for one part. Tabs switch a panel, where each screen here has an
address of its own. Sortable moves rows by a drag or a handle, where an order is moved by three named
buttons, and the rest of its card is a link.
