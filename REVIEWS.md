# Reviews

## 2027-01-09, of 75a01af

I drove the built page in Chromium, by mouse, keys and touch, at desktop and phone sizes.

- **Against a separate model:** 280 random strokes, marks, moves, suggestions, spreads and undos, on
  four landscapes with random growth, losses and supplies. The saved plan, orders, animals' scores, both
  lists of weak cells, suggestions' sizes and years, the planting list and the order file's total agreed.
- **All 9,999 landscapes** generate, with ten remnants that don't touch (in a test that isn't committed).
- **Files and storage:** files that are cut short, empty, opened twice, or mark or plant what they
  mustn't; an unreadable saved plan; a full storage; two tabs; and replacing a plan and getting it back.
- **Edges:** odd numbers and names in the fields, and a map planted all over at 99% loss, where each
  step that I timed took under half a second.

I found no wrong link, weak cell or order. The three bugs are all in strokes of the brush.

### Bugs, worst first

**1. On a zoomed map, a drag that runs off the edge changes cells that can't be seen.**

- Input: open the example at 1440 by 900, press *Zoom in* once, and choose *Erase*. Press on J12, drag
  left past the map's edge, and let go about 120 px beyond it, over the mixes.
- Right answer: only J12 is erased. J5, J6 and J7 are out of view, and the pointer was over the panel
  beside the map. The owner has already called "planting blind" a fault, for the keyboard's cursor.
- What it did: it erased J5, J6 and J7 too, and saved that. The view didn't move, and there was no
  message. The order fell from 27,473 to 22,443. With *Quick pioneers*, the same drag silently replaces
  those three cells' Valley shade with a mix that's too short for the colobus. *Farm* marks and clears
  them, though it names them. A finger does the same past the foot of a phone's zoomed map. Undo mends
  it only if it's noticed before a reload.

**2. The page says that a cell wasn't planted, when it was.**

- Input: clear the example's map, paint Church forest at K6, and set season 0's supply to 2,400. Choose
  *Quick pioneers*, and in one stroke drag from K7 to K6 and back to K7.
- Right answer: both cells have pioneers and the order is 2,301, so there's no refusal to report.
- What it did: it planted and ordered both, and said "K7 wasn't planted. There aren't enough seedlings
  left in season 0."

**3. Three fingers that land together use the tool, though two don't.**

- Input: open the example on a touch screen of 390 by 800, and choose *Erase*. Put three fingers down
  together on F20, P4 and J12, and lift them.
- Right answer: nothing changes. README.md says that two fingers that land together plant nothing, and
  that a second touch during a drag ends it.
- What it did: it erased J12, the only way to Yohannes, and saved that, while saying only "To pinch or
  move the map, choose Look." Likewise, if two more fingers land on P4 and J12 during a drag from M20 to
  M28, J12 is erased with no message.

### For the owner to decide

Each of these was seen, and may be meant.

1. **Should a message go when a later step makes it untrue?** In the example, mark J12 with *Farm*, and
   then F11. The page still says "Marking cleared the planting at J12. Undo brings it back", but one
   Undo only unmarks F11. After a change in another tab, it says so with Undo disabled. And if a supply
   of "10.000" is corrected to 10000, the page takes it and still says that it "wasn't changed".
2. **Should undoing a fresh start bring back the earlier former plan?** Choose *New landscape* and
   reload, so that your work is only in the former plan. Choose *Back to the example* by mistake, and
   Undo. Your work is now gone for good. *Bring back the former plan* says "The former plan is back",
   and changes nothing. This follows README.md's rules.
3. **May a mix's form take back another tab's shares without a word?** In one tab, edit Valley shade to
   Wanza 50 and Girar 30. In another, save it with Bisana 10 and Weira 10. Saving the first puts Bisana
   back to 20 and Weira to 0. Commit 07d569b treats the shares as one field on purpose, but README.md
   says that a form follows other tabs in the fields that haven't been edited.
4. **May two mixes have one name?** Highland can be renamed "Valley shade". The crews' planting list
   gives only the name, so F26 (Tid and Koso) and J5 (Wanza, Girar and Bisana) then read the same.
5. **Should a file that lists a cell twice be refused?** The claims allow either entry. A file that marks
   F11 as both farm and grazing opens as grazing, with no warning. Only editing by hand makes one.

## 2027-01-09, a second look, of e49aa91

The code is as the review above found it, so its bugs and questions are still open. I drove the built
page in Chromium, with touch emulated, and looked where that review didn't.

- **The page moving under a pointer:** a tap at every 60 px of scrolling, at four phone and tablet
  sizes; the arrow keys under a resting mouse; and double clicks and taps.
- **The chart and the routes:** 528 views, of four animals on twelve landscapes, agreed with a separate
  model. On 60 landscapes with nine suggestions each, no name had moved nearer to another remnant.
- **Tables and files:** both tables sorted, and then edited; mixes named with formulas, quotes and
  Amharic; and plans with a byte-order mark, other encodings or unknown fields.
- **Storage and history:** blocked storage, the Back button, an unreadable former plan, the former plan
  across two tabs, and 201 steps.
- **Two things at once:** Undo or a right click during a drag, keys under a dialog or a menu, painting
  while the years play, and a supply that's typed but not yet entered.

I found no wrong link or order.

### Bugs, worst first

**1. On a phone, the map can jump under a finger, so that one tap changes a line of cells.**

- Input: open the example on a touch screen of 390 by 800, and choose *Farm*. Scroll until *Nursery
  order* is straight under the map, with the whole map still in view (2,075 px down). Tap J12, letting
  the finger slip one pixel before it lifts.
- Right answer: only J12 is marked. A cell is about 11 px wide, so the finger never left it.
- What it did: the map jumped up 59 px as the finger landed. It marked and saved seven cells, from J12
  down to P12, and said only "Marking cleared the planting at J12." With *Quick pioneers*, the same tap
  plants all seven with no message, and the order goes from 27,473 to 34,268. With *Erase*, a tap on L7
  silently erases M8 too. I saw extra cells change from 2,025 to 2,220 px down, on cells that a link
  depends on. A tap that doesn't slip at all changes just its own cell.

**2. Undo stops after 200 steps, though README.md gives it no limit.**

- Input: in the example, erase J12. Mark and unmark F11 a hundred times each, and Undo as far as it goes.
  Any 200 steps would do, and each tap or press of Enter on the map that changes a cell is one.
- Right answer: J12 is back, since "Changes can be undone until the page is reloaded or another tab
  changes the plan." If the limit is wanted, README.md should give it.
- What it did: Undo was disabled after 200 steps, with J12 still erased.

**3. The untouched example isn't kept as the former plan, if the earlier one is unreadable.** This is
slight, since *Back to the example* gives the same plan.

- Input: set `plan.former` in the browser's storage to `{oops`, and open the example. Choose *New
  landscape*, and reload.
- Right answer: *Bring back the former plan* brings back the example, since "The former plan is kept
  past a reload". It does if a cell is planted first, or if nothing is unreadable.
- What it did: that item was enabled until the reload, and disabled after it. Nothing said that the
  replaced plan hadn't been saved.

### For the owner to decide

1. **Will the crews open the planting list in Excel?** Rename Church forest "የደብር ደን", and download the
   list. It's correct UTF-8, but has no byte-order mark, without which Excel shows such letters wrongly
   (`stet doc csv.Writer.for_people`). Read as Windows-1252, L7's mix begins "á‹¨á‹°á‰¥", and the name
   is all that tells a crew what to plant. I checked the file's bytes, but had no Excel to try.
2. **Should a file with an unknown field open without a warning?** README.md doesn't say. If a plan is
   mended by hand and `marks` is mistyped as `mark`, the page says "The file is open", and passes over
   the villagers' marks.
