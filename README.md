# Forest Corridor Planner

A tree planting campaign in Ethiopia has few seedlings, and many scattered remnants of forest. This
page helps its planner to decide where to plant. You paint new woodland onto a made-up landscape, and
see which of its ten patches of forest become linked for each animal as the trees grow. The page
shows the cells that a link depends on, and works out what to order from the nursery.

It runs wholly in the browser, which keeps your plan. It's written in Stet, whose pages are
experimental and have been tried mostly in Chromium.

## Starting it

You need Stet, and Node 22.15 or later. Run this in the project's folder, and then open
http://127.0.0.1:8080.

    stet run --watch

To put the page on a site, run `stet release`, which writes it to site/dist.

## A first link

A first visit opens a half-finished example. If you've been here before, choose *Start over* and then
*Back to the example*, and reload the page.

1. Look at *Who can cross?* The colobus scores 5/10, because its largest group has five of the ten
   patches. *Seedlings* says that there are 27,473 to order.
2. Press *Suggest a link*. The page says "Planted G11, F11 in season 0. The link opens for the colobus
   in year 14."
3. The colobus now scores 6/10, and there are 29,988 seedlings to order.
4. Press *Undo*, and the plan is as it was.

## Making a plan

1. **Choose a mix of species and a rainy season, and drag across open land.** Or press *Suggest a
   link*, which plants the fewest cells that join two groups of patches.
2. **Choose an animal and a year,** or press play. Linked patches share a color, and the chart shows
   the year in which each one joins.
3. **Look for weak cells,** which are those that a link depends on. A planted one has a red outline,
   and one of old forest has a dashed outline. Choose a planted one in the list to see what losing it
   would cut off, and plant a second way across.
4. **Share the work among the five seasons.** Enter each one's supply, and then *Move* cells by hand,
   or press *Spread over the seasons*. *Show seasons* numbers the cells. A pale, dotted one is still to
   be planted in the year that's shown.
5. **Mark the land that a village sets aside.** Choose *Farm* or *Grazing*, and drag across it. Each
   marked cell gets a small flag.
6. **Read or download the nursery order,** and download the crews' planting list. *Save a copy* puts
   the plan in a file, which *Open* reads.

The pencils edit the mixes, and each species' altitude range, growth and losses. *Help* lists the
keys. On a phone, the mixes, seasons and tools are straight under the map, or beside it.

## Its rules

### Land and planting

- **The figures are made up.** The species and animals are real, but the numbers aren't field data.
- **A cell** is a hexagon of one hectare, and should end up with 1,000 trees.
- **Planting is refused** on old forest, farms, villages and grazing land, and outside the entered
  altitude range of any species in the mix. Both ends of a range are allowed.
- **Farm and Grazing mark open land** as that kind, in place of any earlier mark, for all seasons and
  years. A marked cell is farm or grazing land like any other. *Unmark* returns it to open land, and
  *Erase* leaves it alone.
- **Marking a planted cell clears it.** The cell leaves the order, and unmarking doesn't plant it again.
- **Marking and unmarking never change** old forest, an altitude, or the landscape's own farms, grazing
  land and villages. They pass over those cells.

### Species, mixes and growth

- **Trees** grow steadily to their full height. Above 2,000 m they lose 1% of their entered growth
  for each whole 30 m, so they keep 100% at 2,029 m, 99% at 2,030 m and 80% at 2,600 m.
- **Heights are rounded down** to a whole centimeter, first for each species and then for a mix's
  average, which is weighted by the shares. So rounding can delay a link, and never brings one forward.
- **Editing a species or a mix** clears the cells that would be out of range. The form says how many
  before it's saved.
- **In a mix,** a blank share means 0. Two mixes may have one name.

### Seasons, supplies and orders

- **There are five seasons,** numbered 0 to 4 for their years, and every planted cell has one. Painting
  gives a cell the chosen mix and season. The chosen season isn't part of the plan, so it's 0 again
  after a reload.
- **A cell is open ground until its season,** in whose year it's planted and 0 m tall. Its trees' age
  is the year less the season. Every year that's quoted follows this, and plans end at year 30.
- **Each season has its own supply and order,** and nothing carries over. No painting, moving,
  suggesting or spreading takes an order over its supply, or adds to one that's over. If an edit puts
  an order over its supply, the page says by how much.
- **An order** is trees ÷ (1 − loss), rounded up to a whole seedling once for each species in each
  season. Totals are the sums of the seasons' lines.
- **The nursery order** leaves out a season that orders nothing. Its file has a *Total* row for each
  season, and then each species' total and the whole. The page shows species' totals once two seasons
  are planted.
- **The downloaded lists are UTF-8 with no byte-order mark,** so a spreadsheet may need to be told that.
- **Moving and spreading change only seasons.** Moving passes over unplanted cells. Choosing *Move*, or
  spreading, turns on *Show seasons*.
- **Spreading** reschedules every planted cell, as one step. Those that need the most years to serve
  the chosen animal go first, and those that wouldn't within 30 go last, with ties by row and column.
  Each gets the earliest season whose supply it fits. One that fits nowhere is counted and passed over,
  and if there are any, nothing changes and the page says how many.
- **After spreading, the page names any animal that has lost a link.** That means that two patches that
  were linked in year 30 no longer are, even if the animal has gained others.

### Links and weak cells

- **Woodland** is old forest, and any planted cell whose average height has reached the animal's.
- **Patches are linked only through gaps that the chosen animal can cross.** A gap is the number of
  cells between two wooded ones, by the shortest way. Farms and villages aren't barriers, since all
  open ground is alike to an animal.
- **A route** stays in woodland wherever it can, and otherwise crosses the narrowest gaps that will do,
  even if that's the longer way.
- **A cell is weak** if losing it alone would part two linked patches, for the chosen animal and year.
  Weak planted cells are ranked by the pairs of patches that their loss would part, and then by the
  forest cut off.
- **Weak old forest** has a list of its own, with the cells that would part the most pairs first, and
  then by row and column. Such a loss may split its own patch, so two patches are parted only when no
  remaining cell of one can be reached from any remaining cell of the other.
- **A weak cell's outline shows whole,** with no name or number over it. A patch's name moves the least
  that clears every weak cell, and a weak link's number sits just outside it. Both also keep off flags
  and season numbers, if there's room close by. Old forest's dashes run just inside the cell, clear of
  a neighbor's red.

### Suggestions

- **A suggestion looks at year 30,** and plants its whole link in the chosen season, with that season's
  supply and growth. The year that it gives is when the new link opens, even if other links in the two
  groups come later.
- **It takes the shortest link** if that fits the supply. That has the fewest cells, and then the fewest
  years of waiting over all of them. Each cell gets the mix that's soonest of use.
- **Otherwise it takes the cheapest link,** and says so. A mix's price is the order for one cell of it
  alone. Each cell gets the cheapest mix that's allowed there and serves the animal by year 30, with
  ties going to the soonest and then the first listed. The link is the one whose prices add up to least,
  between any two groups, with no credit for what it replaces. Ties go to fewer cells, and then as for
  the shortest.
- **It's the finished plan's real order that has to fit.** If neither link does, the page gives the
  smallest supply at which one would.
- **It may replace a painted cell,** but only one that isn't tall enough by year 30. The new mix may be
  the same, if the cell's season was too late. The message names each replaced cell, with its former
  mix and season and its new mix.

### Strokes

- **Painting, moving, erasing, marking and unmarking are done in strokes,** and each stroke is one step
  to undo.
- **A stroke changes only cells within the brush's reach of where its pointer passed,** on the part of
  the map that's in view. A quick drag is filled in along the straight line between two places where
  the pointer was seen on the map.
- **No tool does anything while the pointer is outside the map's frame.** What's scrolled out of the
  window, or is under a message, counts as outside. If the pointer comes back, the stroke goes on from
  there. The wide brush keeps its reach at the edge.
- **A second finger stops a stroke.** Two fingers that land together plant nothing, and a second touch
  during a drag ends it. No finger then uses a tool until all have lifted.
- **The map stays still** while a finger or the mouse is using a tool, wherever the page is scrolled.
  The view does follow the keyboard's cursor, at the same zoom.

### Messages

- **There's one message at a time,** on a line under the map, and the next one takes its place.
- **A message stays for 10 seconds,** or 20 if it tells of replaced or cleared cells or a lost link.
  Undo and Redo take it away sooner, if they have a step to take. Neither they nor time take away the
  one that says that the saved plan couldn't be read.
- **A message never offers an Undo that would do something else.** One that offers Undo goes when the
  plan next changes, in any tab.
- **A message never says that a change was refused when it was made.** A stroke reports only a refusal
  that still stands when it ends. A message about a refused cell or supply goes when any tab changes
  that cell's planting or that supply, or when that supply is entered properly. It stays through other
  changes.
- **Marking names the cells that it cleared,** or counts them if there are more than eight.
- **A change that was lost to another tab is told in a toast,** so that it shows over an open form. That
  goes after 5 seconds, when *OK* is pressed, or when the next change is made.

### Undo and the former plan

- **Undo goes back 200 steps,** until the page is reloaded or another tab changes the plan or the former
  plan.
- **Starting over keeps some things.** *Clear the map* keeps the marks and all five supplies. *New
  landscape* keeps the species, mixes and supplies, and *Back to the example* resets them, and says so.
  Neither has any marks.
- **The former plan is kept past a reload.** When *Start over* or *Open* replaces the plan with a
  different one, the browser keeps the whole of the replaced plan, though only the latest. *Bring back
  the former plan* swaps the two, as a step that can be undone. As an exception, an untouched example
  may not be kept past a reload, if the former plan before it was unreadable.
- **After Undo, the plan and the former plan are both as they were** before the undone step, so there's
  no former plan if there was none. After Redo, both are as that step left them.

### Saving, files and tabs

- **A plan comes back with just the marks that it had,** after a reload, from a file, or as the former
  plan. It needn't outlast a crash of the browser, which can lose the last minute of saves.
- **Older plans and files** open with all their cells and their supply in season 0, other supplies of 0,
  and no marks.
- **A file is refused** if it marks anything but the landscape's open land, or both marks and plants a
  cell. One that was edited by hand gets no checks of its own. Unknown fields are passed over, a cell
  that's listed twice takes its last entry, and a mix's name may be blank.
- **A saved plan that can't be read is kept,** through changes and reloads, and offered for download
  exactly as it was, until it's discarded. If there are several, each is. Discarding one asks first.
- **If the browser has no room** for a replaced or an unreadable plan, that plan isn't saved over. The
  page goes on working, and says that its changes couldn't be saved.
- **Tabs share one plan.** A tab that has missed another's save shows that plan in place of its own next
  change, and says so.
- **An open form follows other tabs** in the fields that haven't been edited. A mix's shares count as one
  field, so a form in which any has been edited saves them all.

## What's proved, and what's tested

The rules below are proved for every input, though the proofs don't rule out a panic or a hang. They
cover the calculations, nearly all in rules/, and not the page around them. Which cells a stroke
reaches, what's drawn and said, and what the browser keeps are only tested.

### Planting and orders

- No plan has anything planted on reserved or marked land or old forest, or outside a species' range.
  That includes a plan that's been edited, suggested or loaded.
- A cell that's open, unmarked, suitable and affordable in its season is never refused, and a
  refusal changes nothing. The range that's given for a mix is the one that's enforced.
- Planting, moving or erasing one cell changes no other. Editing a species or a mix clears just the
  cells that it no longer suits, and leaves the landscape, the supplies and the other cells' seasons.
- A species' order for a season is the smallest whole number of seedlings that, after its losses,
  covers its share of every cell of that season. The season's order is the sum of those lines.
- Planting, moving and suggesting never take any season's order over its supply, or add to one that's
  over it. After spreading, every season's order is within its supply.
- Moving and spreading change only seasons. A move is refused just when the new season can't afford it.
- The planting list has each planted cell once, with its mix and season, by season, row and column.

### Marks

- Marking and unmarking never change old forest, an altitude, or the landscape's own farms, grazing
  land and villages. No plan has a mark on any of those.
- Marking open land gives that cell the mark and clears its planting. Unmarking takes away that cell's
  mark. Neither changes anything else.
- A marked cell gives the same reason for refusing a mix as the landscape's own land of its kind. To an
  animal, it's open ground.
- Planting, moving, erasing, clearing the map, suggesting, spreading and editing leave the marks as
  they were.

### Growth

- A tree's height and a mix's average follow the rules above, with their slowing and rounding.
  Neither falls as the years pass, or is greater at a higher altitude.
- A cell is wooded for an animal just when it's old forest, or its planting has reached the animal's
  height in the years since its season. The year that's quoted for a planting is the first in which
  that's so, and is always later than its season.

### Links

- The distance between two cells is the fewest steps between touching cells, and cells touch just
  when their centers on the map are side by side.
- Each patch is old forest in one piece, so it doesn't matter where in it the animal starts.
- Each patch is in exactly one group. Two patches share a group just when the animal can get from
  one to the other, through wooded cells and gaps within its limit.
- Each patch in a linked group has a route to draw, which the animal can take.
- A link is never lost as the years pass. The chart has one band for each group, and a band covers
  no year in which its patches aren't a group.
- The cells that are listed as weak are exactly the planted cells whose loss would part two linked
  patches.
- The old forest that's listed as weak is exactly the cells whose loss would leave no way between any
  remaining cells of two linked patches.
- Both lists put the most pairs first, and old forest's ties go by row and column. Counting the pairs
  is only tested.

### Suggestions and saving

- A suggestion changes only the cells that it names, and gives them all the chosen season. Each will
  serve the animal by year 30, and wouldn't have without the suggestion.
- The year that it gives is the first with a link that the plan wouldn't otherwise have had by year 30.
- That it makes such a link, and fits its season's supply, is checked on every call.
- It takes the shortest link whenever that fits, and otherwise the cheapest. It says that seedlings are
  short only if neither fits, and then gives the smaller of their orders. Finding those two links is
  only tested.
- It says that the animal can reach every patch by year 30 only when that's so.
- A plan's saved text reads back as just that plan, with its seasons, supplies and marks.
- A file in the right form is refused just when it marks land that isn't open, or one of its plantings
  is on a mark or breaks a rule about land or altitude.
- Discarding an unreadable plan needs a yes first. That the right one goes, and that nothing else loses
  one, is only tested.

### Only tested

- Suggestions are compared with plain searches on random plans. That tests that one is made whenever
  there's a way and the seedlings left cover its price, that its links really are the shortest and the
  cheapest, and that the cheapest has the right mixes and ties.
- Spreading is compared with a slow model, for whether it succeeds, which season it gives each cell,
  and how many it says don't fit. Whether one animal has lost a link is proved, but listing them isn't.
- Weak cells are compared with a slow model, for each one's number of pairs. For a planted one, so are
  the patches that it would cut off, how cells are gathered into entries, and how ties are ranked.
- Routes are compared with a slow model, to see that they cross a gap only where no narrower one would do.
- Landscapes are generated from random seeds, to see that one can always be made, that its patches don't
  touch, and that it has no other forest. Five seeds are pinned to the landscapes that they give today.
- Names and numbers are seen to keep clear of weak cells' outlines, in the example and on random plans.
  One that found no room would be drawn under the outlines.
- Random drags and touches test that a stroke keeps to where its pointer passed in view, and that only a
  lone finger uses a tool. The map is seen to stay still down the whole page, in five windows. Touch is
  only emulated.
- Undo and Redo are compared with a plain list on random steps, to see that they give both plans as they
  were.
- Tests check that the totals are the sums of the seasons' lines, and that older plans open in season 0
  with no marks. They also check each season's hectares, the order of the chart's rows, and which rows
  a band lies over.
- Tests that drive the page cover the browser's storage, the former plan, unreadable plans, several tabs,
  the forms and the CSV files. They cover what the messages say and how long they stay, which reason is
  given for a refusal, and that no offer of Undo or refusal is told once it's untrue. They're also the
  only check of what the page draws, and of how else it answers the pointer, fingers and keys.

## The code

    stet test     # runs the tests, many of them in Chromium, in about ten minutes
    stet prove    # proves the claims

| In site/src | What it has |
|-|-|
| rules/ | Plain types and functions, with their claims. Start at plan.stet, which has a plan's edits, and movement.stet. orders.stet has what a plan orders |
| state/planner.stet | The open plan, its steps and their history |
| state/slots.stet, state/unreadable.stet | What the browser keeps, and how a tab follows the others |
| state/brush.stet, state/strokes.stet | What each tool does to a cell, and a stroke from its press to its report |
| state/messages.stet | The latest message, and how long each kind stays |
| state/outlook.stet | The chosen animal and year, with their links and weak cells |
| map/ | The map's geometry, layers and labels. pointers.stet and keys.stet take its input, and viewport.stet knows what's in view |
| panels/, editors/ | Everything around the map, and the two forms |

Each file's tests lie beside it. They share the plans in rules/samples.tests, the slow model in
rules/model.tests, and the steps that drive the page in driving.tests.

The page uses Stet's look, data_table, zoomable, undo, uploads, icons, dialog, menus, toasts, tooltips
and shortcuts. It leaves out range_slider, because an altitude range is typed from a reference and
has to be exact, and panes and tabs, because the map, the chart and the findings are meant to be seen
together. Only one message is a toast, because toasts float over the page and one can't replace
another. The chart is drawn by hand, as this toolchain has no part for charts.
