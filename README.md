# Forest Corridor Planner

Paint new woodland onto a made-up Ethiopian landscape, and see which of its ten forest remnants it
links as the trees grow. The page runs wholly in the browser. It's written in Stet, whose pages are
experimental and have been tried mostly in Chromium.

    stet run --watch    # serves it at http://127.0.0.1:8080, with Node 22.15 or later
    stet test           # runs the tests, many of them in Chromium
    stet prove          # proves the claims
    stet release        # writes the site to site/dist

## Using it

1. **Choose a mix, and drag it across open land.** Or press *Suggest a link*, which plants the
   fewest cells that join two groups of patches.
2. **Choose an animal and a year,** or press play. Linked patches share a color, and the chart shows
   the year in which each one joins.
3. **Look for red outlines.** Each is a planted cell that a link depends on. Choose one in the list
   to see what losing it would cut off, and plant a second way across.
4. **Read or download the nursery order.** The pencils edit the mixes, and each species' altitude
   range, growth and losses.

The plan is kept in the browser, and can be saved to a file. Changes can be undone until the page is
reloaded or another tab changes the plan. Help lists the keys.

## Its rules

From the brief:

- Planting is refused on farms, villages and grazing land, and outside the entered altitude range of
  any species in the mix. Both ends of a range are allowed.
- Patches are linked only through gaps that the chosen animal can cross.
- Nursery orders are whole seedlings, rounded up after expected losses.

Where the brief is silent, these were decided:

- **The figures are made up.** The species and animals are real, but the numbers aren't field data.
- **A cell** is a hexagon of one hectare, and should end up with 1,000 trees. Old forest can't be
  planted. Everything is planted in year 0, and followed to year 30.
- **Trees** grow steadily to their full height. Above 2,000 m they lose 1% of their entered growth
  for each whole 30 m, so they keep 100% at 2,029 m, 99% at 2,030 m and 80% at 2,600 m.
- **Heights are rounded down** to a whole centimeter, first for each species and then for a mix's
  average, which is weighted by the shares. So rounding can delay a link, and never brings one
  forward. A planted cell is woodland for an animal once that average reaches the animal's height.
  Old forest always is.
- **A gap** is the number of cells between two wooded ones, by the shortest way. All open ground is
  alike, so an animal crosses a farm or a village as readily as bare land.
- **Only planted cells are flagged as weak,** since old forest is taken to stay standing. They're
  ranked by the pairs of patches that their loss would part, and then by the forest cut off.
- **An order** is trees ÷ (1 − loss), rounded up once for each species over the whole plan.
- **Planting stops at the supply.** If an edit puts the order over it, the page says by how much, and
  refuses any planting that would add to it.
- **Editing a species or a mix** clears the cells that would be out of range. The form says how many
  before it's saved.
- **A suggestion** looks at year 30, and may replace a mix that never grows tall enough.

## What's proved, and what's tested

Proved, for all inputs:

- No plan has anything planted on reserved land or old forest, or outside a species' range. That
  includes a plan that's been edited, suggested or loaded.
- A cell that's open, suitable and affordable is never refused, and a refusal changes nothing.
  Planting never takes an order over the supply. Editing a species or a mix clears just the cells
  that it no longer suits.
- A species' order is the smallest whole number of seedlings that leaves enough trees after its
  losses, and it covers that species' share of every planted cell.
- Every patch is in a group. A group holds exactly the patches from whose heart the animal can reach
  the heart of its first patch, through wooded cells and gaps within its limit. The routes that are
  found keep to that limit too.
- A cell is wooded for an animal just when it's old forest, or its planting has reached the animal's
  height. Nothing planted counts in year 0.
- Given a group, the planted cells that are picked as weak are exactly those whose loss would part
  some patch from the first.

Only tested:

- The distance between cells, and the height of a mix in a given year. The proofs rely on both.
- That each remnant is one piece, so that its heart can stand for it, and that no patch is in two
  groups. Groups are compared with a slow model on random plans.
- Gathering weak cells into a list, ranking it, and counting the pairs that each would part. The
  cells and the counts are compared with the model too.
- Adding the species' orders into a total, the chart, suggestions, and saving and loading. A
  suggestion is tested to need all of its cells, but not against every other way of linking.
- All that the page draws, and how it answers the pointer, fingers and keys.

## The code

| In site/src | What it has |
|-|-|
| rules/ | Plain types and functions, with all the claims. Start at plan.stet and movement.stet |
| state/ | The open plan and its history, the brush, and the chosen animal and year |
| map/ | The map's geometry and its layers |
| panels/, editors/ | Everything around the map, and the two forms |

The page uses Stet's look, data_table, zoomable, undo, uploads, icons, dialog, menus, toasts, tooltips
and shortcuts. It leaves out range_slider, because an altitude range is typed from a reference and
has to be exact, and panes and tabs, because the map, the chart and the findings are meant to be seen
together. The chart is drawn by hand, as this toolchain has no part for charts.
