# Toy Mold Register

This is a page for the production clerk of a windup toy studio. It keeps the studio's molds, toys,
stock and orders. For each order it works out the presses that are needed from each mold, the spare
parts that come along, and the repairs that would save the most work. There's no server. The
register stays in the browser, and a first visit opens a sample studio.

## Starting it

The page is written in Stet, whose pages are experimental, and has only been tried in Chromium. Run
this in the project's folder, and open http://127.0.0.1:8080.

    stet run --watch

`stet release` writes the site to site/dist. Each screen has its own address, so a host has to
answer an unknown path with index.html.

## The words it uses

- A **mold** has several **cavities**, each of which is shaped for one part. Its **life** is the
  number of presses that it's built to last.
- A **press** fills a mold once, and makes one part in each working cavity, all in the same color.
- A **run** is a number of presses of one mold in one color.
- A **plugged cavity** has been blocked after damage, and makes nothing until it's repaired.
- An order's **plan** is the runs that it needs. Whatever is left of the stock and the new parts
  once its toys are built is **surplus**.
- The open orders wait in one **queue**. An order is **impossible** if a part that it needs has
  neither enough stock nor a working cavity.
- A **rush** ships an order out of its turn, ahead of others in the queue.

## Working out an order

Try this on the sample. To get that back, click the box at the top right, "Load the sample" and
"Replace".

1. Click **Orders**, and then **Harbor Toy Shop**, which is for 600 ducks. It needs 925 presses in 3
   runs, and leaves a surplus of 795 parts. The Duck body mold takes 380 of those presses, because
   one of its four cavities for a shell is plugged.
2. Scroll down to "Repairs that would help this order". Duck body cavity 3 says "Saves 91 presses".
3. Click its **Mark repaired**. Duck body now takes 289 presses, and the order takes 834.
4. Click **Mold and ship**. The page asks first, and says "This records 834 presses on the molds,
   builds 600 toys and leaves 447 surplus parts in stock."
5. Click **Ship**. Orders now lists it under "Shipped", with "600 toys, 834 presses".

Press Ctrl+Z twice to take back the shipment and the repair.

## The screens

- **Press** lets you pick a toy and try some runs. It shows the whole toys that they yield, the
  scarcest part, and what the plugs cost. "Set up the runs" plans them for a number of toys. "Record
  these runs" puts their parts in stock and wears the molds.
- **Orders** shows the queue, where an order can be moved earlier, later or to the front. Open one
  to see its plan and the mold life that it uses, and to ship it.
- **Repairs** ranks the plugged cavities by the presses that they'd save.
- **Molds, Toys and Stock** hold the records. Wherever a mold is drawn, click a cavity to plug or
  repair it. Molds also shows the presses that are queued on each, and the order that takes it past
  its life.

Ctrl+K finds an order. The box at the top right downloads or opens a backup, or starts an empty
register.

## What's proved and what's only tested

Stet's compiler proves, for every input, that the counts of parts and toys are exact, that a plan
supplies its order, that no part is promised twice, and that shipping changes the stock and the
molds by just what was made and used. That a plan is the shortest of all, what a repair saves, the
forms, Undo and all that the screens show are only tested.

Below, a rule that begins with **Proved** is proved, and any other is only tested. The proofs are of
the calculations in site/src/rules, apart from the one about asking first. They don't cover what a
calculation is given, or how its answer is shown. So picking out the orders ahead of an order,
adding up a plan's presses and drawing the screens are only tested. The screens' main figures, lists
and bars are read back, and compared with answers worked out by hand.

Nor do the proofs say that a calculation never panics. An index or a sum that the compiler couldn't
prove safe is checked at run time, where one that fails is a panic, and not a wrong figure.

## The rules

SPEC.md has the owner's brief. These are the rules that must always hold, and the others that it
doesn't give.

### Parts and toys

- **Proved.** A press makes one part in each working cavity. A plugged cavity yields nothing, and a
  run never yields two colors.
- **Proved.** For each part in each color, stock plus parts made equals parts used plus surplus,
  exactly. No part that's needed or made is left out of that account, for an order or for the Press
  screen. How much of a surplus is newly molded is only tested.
- **Proved.** The count of whole toys is exact: there are parts for that many, and not for one more.
  So is the number of toys that each part is enough for. The toys that are lost to plugged cavities
  are only tested.

### An order's plan

- **Proved.** An order is impossible exactly when a part that it needs has neither enough stock nor
  a working cavity, and those are the parts that it's short of. Otherwise its plan supplies every
  part.
- **Proved.** No run could lose a press without some part falling short.
- A plan has the fewest presses of all, and molds that make the same part share the work. Plans are
  compared with trying every possibility on small studios, and with known answers in the millions. A
  mistake in this search could cost presses, but couldn't break a rule that's proved.
- **Proved.** The molds that a plan is said to wear out are just those that it runs and leaves past
  their life. A mold's presses in all colors count together.
- A mold past its life is a warning, and doesn't stop an order. Plans go for the fewest presses even
  on such a mold, and then **spare** it where they can: no plan as short takes one mold less far
  past its life without taking another further past its own. Ties among molds with life to spare
  needn't go by wear. This is compared with every way to share the presses on small studios, in up
  to three colors, and with known answers in the millions.
- A search that takes too long is **cut short**. Then the plan may not be the shortest or the most
  sparing, and the page says so.
  - **Proved.** A plan is marked as cut short exactly when its search for the fewest presses reports
    that it stopped early. That the search always reports this is only tested.
  - The order and "Set up the runs" then say that there may be a plan with fewer presses.
  - If either search stopped and the plan outlasts a mold, they say that a mold might have been
    spared. That's rare in a small studio, and common where dozens of worn molds share parts in
    several colors.
  - The repair list has a notice if any figure on it rests on a cut-short search for the fewest
    presses, including what cavities save together. A figure rests on the searches of all the
    possible orders ahead too. A saving is then the gap between the two queues that were found.

### The queue

- **Proved.** A new order goes last, and an edited one keeps its place. A move puts an order in the
  place that's asked for, and changes no order. The others keep their sequence when one is moved,
  removed or shipped. That the sequence outlasts a reload and a backup is only tested.
- **Proved.** No part is promised twice. Each order is planned on today's stock, plus all that the
  possible orders ahead make, less all that they use, and no count ever goes below zero. Its molds
  are aged by just the presses of those orders. Its plan never goes by the orders behind.
  A rush can still take what an order ahead was to have, and that order is then planned again.
- An order says so wherever its counts aren't today's. Press and Stock show today's stock.
- An impossible order keeps its place, and still shows the presses for its other parts.
- **Proved.** An impossible order takes, makes and wears nothing for those behind. The total on
  Orders and the presses queued on a mold count the possible orders, and no others. "Past its life
  at" names the first of them that runs the mold and leaves it past its life.

### Shipping and recording runs

"Mold and ship" ships an order in its turn, "Ship now" rushes one, and "Record these runs" makes
parts for the stock.

- **Proved.** The page never ships, records runs, replaces the register or discards an unreadable
  one unless the clerk has said yes to a question. Undo and Redo don't ask again. What the question
  says is only tested, and the one before shipping needn't follow another tab's changes.
- **Proved.** The stock changes by just what was made and used, and each mold ages by just the
  presses of its own runs. Shipping closes that order and no other, and adds it to the history.
- **Proved.** If a shipment or a recording is refused, nothing changes. Each is refused if a count
  would pass 999,999,999, and otherwise just as follows. So a run that was worked out before one of
  its mold's cavities was plugged is never recorded or shipped.
  - "Record these runs" goes through unless one of their molds has changed or gone. Any change to a
    mold counts, even to its name or a note of the damage.
  - "Mold and ship" goes through if the order is unchanged, is the first possible one, and still has
    the same runs. Any change to their molds counts here too.
  - "Ship now" goes through if the order is unchanged, its latest plan is possible and has the same
    runs, and today's stock and those runs cover it. Here a run is the same if it has the same mold,
    color and presses, and no cavity of that mold has been changed, plugged or repaired. The mold's
    name, life, wear and notes don't matter, and nor does the order's place. Finding that latest
    plan, and the reason that each refusal gives, are only tested.
- "Mold and ship" changes no figure of the orders behind. It's proved to leave just the stock and
  molds that the queue had counted on, and they're proved to get the same plans from those. The two
  together are tested.
- A rush is offered for a possible order that isn't next, with just the runs on its screen.
  They go on today's molds and stock, with no wear or surplus of the orders ahead. The other orders
  are then planned again, and none becomes possible or impossible.
- "Ship now" is disabled if today's stock and its runs don't cover the order, as when it counts on
  the surplus of an order ahead. The sample's Science Museum does. The screen says what's lacking,
  and so does the refusal if a shortfall comes up while the question is open. What's found lacking
  is proved to be just what falls short, part by part.

### Repairs

- **Proved.** The ranking lists each plugged cavity once, and no working one. They're sorted by how
  many orders each is said to hold up, and then by the presses that it's said to save.
- Those figures come from comparing the whole queue with the same queue after the repair. The tests
  really make the repair and ship each order in turn, with several colors, toys and orders, with
  stock that they compete for, and where the search is cut short.
  - A cavity holds up each order that, in its place, is short of its part, even if the order lacks
    another part too.
  - Its saving is the net over the orders that are short of the same parts, in the same colors, both
    ways, or of none. A net loss ranks below no saving.
  - A mold is pointed out if its cavities together save some presses, and more than they do apart.
  - An order's own list has the repairs that save it presses or supply a part that it's short of,
    with that order's figures alone.

### Records and forms

- **Proved.** No mold, toy, stock or order refers to a part or a toy that isn't in the register.
- **Proved.** Plugging or repairing a cavity changes that cavity alone. Saving or removing a record,
  or setting a count, changes that one alone, except that a part's stock goes with it. When any of
  these is refused, nothing changes. When saving or removing is refused, as for a name that's taken
  or a part that's in use, is only tested.
- **Proved.** Saving a mold's form never plugs or repairs a cavity that the mold keeps. Each has the
  part, plug and note that the register then has at its old number, and those that are added work.
  That those are the cavities which the clerk kept is only tested.
- If a form and another tab have both added or removed cavities, "Save" saves nothing and says why.
  The form then shows the cavities as they're saved, with its other fields as typed.
- Names of parts, molds or toys are the same if they differ only in capitals, in spaces at either
  end, or in how many spaces stand between words. A no-break space is a space. Orders may share a
  name. An older register or backup with such twins opens with both, and each can be saved under
  exactly the name that it has.
- Escape or a reload discards a form.

### Undo

- Ctrl+Z takes back your latest step and no other, and Undo and Redo each say what they did. In a
  text field, Ctrl+Z undoes the typing.
- A step is a change to the register, such as moving an order, or to a toy's runs: adding or
  removing a run, changing its color or presses, or "Set up the runs". One drag of a slider is one
  step. Choosing a toy and "Count the stock too" aren't steps.
- What changes nothing leaves Undo and Redo as they were, in every tab. That goes for saving a
  record unchanged, for a drag that comes back to where it began, and for replacing the register if
  that leaves the register, its sample notice and the runs as they were.
- A message's Undo button goes as soon as there's a later step.
- Undo goes back 100 steps. It starts over at a reload, or when another tab changes the register or
  the runs, so it never erases that tab's work.

### What's saved

- What's saved is shared by the browser's tabs, and outlasts a crash of the browser.
- A saved register or a backup is checked each time that it's read. It's refused if it refers to a
  missing part or toy, or if a mold, toy, stock or order has a number that's out of range. A backup
  is also refused if it lacks any of parts, stock, molds, toys, orders or shipments, though they may
  be empty. Text that's been edited by hand isn't checked further.
- An unreadable register is kept until you discard it. A notice stays, through changes, opened
  backups and reloads, and offers to download the text exactly as it was saved. If this happens
  twice, the later text is offered, and "Discard it" discards both.

### Large studios

A studio like the sample gets all its figures at once. A large one has to wait for them, but the
page goes on answering, and never shows a figure that's out of date.

- Orders, Molds and an order's screen say "Working out the queue…" in place of their figures. That
  takes about two seconds for 40 linked molds and 20 orders. Orders can be moved meanwhile, but not
  shipped.
- If the register changes behind the question of a rush, the yes waits for the queue to be worked
  out again. If you've left the order's screen by then, you stay where you are.
- A repair list says "Working out the repairs…", and its earlier rows stay without their figures.
  That takes about half a minute for the same studio with 20 plugged cavities. The work starts over
  after any change but a note of the damage, and when you come back to the screen.
- If the browser can't load the worker that does this work, the page waits for the answer.

## Limits

There are twelve colors. A mold has up to 64 cavities, a toy takes up to 99 of a part, and an order
has up to 1,000,000 of a toy.

- A rush can take stock that an order ahead was promised, and its question doesn't say so.
- While a yes to "Ship now" waits for the queue, nothing says that it's waiting, and a reload drops
  it without a word.
- If the search for an order's fewest presses is cut short, none of its molds is spared, even those
  that have nothing to do with that search.
- A backup whose fields were misspelled by hand can open without what they held, such as its plugs.
- A new order can't be saved once another tab removes a toy that was typed into it, so it has to be
  canceled and typed again.
- The question before replacing the register says that Undo works until you leave the page, but a
  change in another tab ends that too, and the old register is then gone.
- A repair's saving may be on an impossible order alone, and the list doesn't say so.
- Removing a part throws away its stock with no question, and only Undo brings it back.

## The code

    stet prove    # proves the claims
    stet test     # runs the tests, many of them in Chromium

`stet build && python3 slow/linked_studio.py` times a large studio's queue, repairs and rushes in
Chromium.

| In site/src | What's there |
|-|-|
| rules/ | The rules and their claims, with no state or views. `parts`, `molds`, `toys` and `orders` are the records, `cavity_edits` is a change to a mold's cavities, and `ledger` accounts for every part |
| rules/register.stet, rules/register/ | The register, with a part for each kind of change to it. `shipping_rules` has what the claims of `shipping` go by |
| rules/plans.stet | An order's plan. `search` proposes presses and `sparing` moves them off worn molds, both by `demands`, `branches` and `simplex`. `cover` then settles them |
| rules/queue.stet, rules/repairs.stet | The orders planned in turn, and the repairs ranked. `replan` plans the queue again for a repair, and `effort` guesses whether either will be slow |
| workspace.stet, history.stet | Plain values: what's saved, with the rule for what changes nothing, and the steps of Undo |
| studio.stet | Keeps those in the browser. Every step, Undo and Redo goes through it |
| bench.stet | The runs that are being tried at the press |
| planning.stet, ranking.stet | Keep the queue's plans and a repair list up to date, in a worker if they may be slow |
| shipping.stet, refusals.stet | The two ways to ship, and the words for a change that's refused |
| backup.stet, unreadable.stet | Backups, and the text of a register that couldn't be read |
| app.stet, layout.stet, commands.stet | The claims about the whole page, its frame and its shortcuts |
| screens/, forms/, pieces/ | The views. What several screens draw is in pieces/ |
| sample.stet | The sample studio |
| calendar.stet, clicks.stet, words.stet | Today's date, a double click, and the word for presses |
| helpers.tests, rules/fixtures.tests | What the tests of the page share, and what those of the rules do |

A spec function or a slow model is kept apart from the code that it checks, however alike they look,
so that one slip can't change both.

The page uses Stet's look, data table, dialogs, toasts, menus, tooltips, combobox, shortcuts, file
button, icons and undo. Three parts that might have fit were left. The combobox's MultiSelect holds
each option once, where a mold has many cavities for one part. Tabs switch a panel, where each
screen here has an address of its own. Sortable moves rows by a drag or a handle, where an order is
moved by three named buttons, and the rest of its card is a link.
