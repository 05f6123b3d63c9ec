# Reviews

Of the bugs below, 3, 4 and 7 are still open. The others have been fixed, and a product's points since
week 1 are no longer the sum of its weeks'.

## 2027-01-09, at 1da754d

Tried in Chromium, through page tests that aren't committed: the examples under Limits in README.md,
missed weeks with borrowing and Replace, odd prices, weights and names, the CSVs, double presses on
Use for the others at six widths, two tabs, full storage, damaged and older backups, Undo over a
closing, and 400 random steps. The ticket's cases pass there too. In a book of 520 weeks with 45
stalls on the round and 263 in all, each screen and entry took under a second. Nothing panicked.

Book G is the ticket's: Ama, Esi and Yaa ask GH₵20 an olonka in weeks 1 and 2, and each was weighed
at 2,000 g in week 1.

### Bugs, worst first

**1. A borrower who has missed weeks can miss her lender's change, and the index stays too low.**
- Input: Ama and Yaa ask GH₵20 a heap, and Ama's weighs 1,000 g in week 1. Yaa is never weighed, and
  is Away in weeks 2 to 4. In week 2 Efua replaces Ama, at GH₵20 and 1,000 g. Her heap is 800 g in
  week 4. In week 5 both ask GH₵20.
- Right: 125.00 in week 5, as it is if Yaa is never away. README.md says that a borrower follows each
  of her lender's changes unless one is already in her measure, and Yaa has had none. Its limit on
  handovers is only for the week of the handover.
- Seen: the index falls from 125.00 to 111.80, though both rows have gone from GH₵20 a kilo to GH₵25.
- Likewise with no Replace: Ama is first weighed in week 2, at 1,000 g, and is 800 g in week 3. Esi
  borrows. The index is 125.00 from week 3 on, but 111.80 if Esi was Away in week 2, and "Why it
  moved" doesn't say that a change was passed over. README.md's rule on missed weeks can be read to
  allow this one.

**2. A refused price or weight is dropped without a word if the next press leaves the round.**
- Input: in week 2 of book G, type 1.6 as Ama's weight, or 22,50 over her price, and press Index.
  New week, Earlier week and a reload do the same to the weight.
- Right: the page says that it wasn't saved, as it does after Enter. README.md says that a field is
  saved when it's left, so she takes it as saved.
- Seen: no message, then or on coming back. The old price or weight stands, and Index shows 100.00
  and "3 prices logged, 0 filled in".

**3. After a backup is opened, a row can show the last book's measure, and log a price in it.**
- Input: on Round in week 2 of book G, press Away for Ama. Open the backup of another market that's
  also in week 2. Its one seller, Abu, asked GH₵10 a bowl of onions in week 1. Type 12 for him.
- Right: his row says "per bowl", his last measure, and the index is 120.00.
- Seen: it says "per olonka", GH₵12 an olonka is saved, and the index is 100.00.

**4. "Delete Yaa?" can delete another seller.**
- Input: in book G, choose Delete from the book for Yaa, and leave the question open. In a second
  tab, delete Yaa, add Efua and log her price. Press Delete in the first tab.
- Right: Efua stays, since the question names Yaa.
- Seen: Efua and her price are deleted, with no message. Undo is still offered in that tab.

**5. The press that leaves a price field is lost if a caution or a refusal appears.**
- Input: in week 2 of book G with nobody visited, type 35 for Ama, and press Esi's Same or Yaa's None.
- Right: that stall is logged, as it is when Ama's price is 22.
- Seen: the rows move and nothing is logged for her, by touch at 390 px and by mouse at 1,280 px.
  Typing 12,50 does the same.

**6. In a tab that's behind, Undo erases the other tab's work, even a closing.**
- Input: another tab closes March, or changes Esi's price, and this tab hasn't heard. Log a price
  here, and press Undo. This was staged with `is_heard: false`, as the project's own tests do. A tab
  that was only hidden did hear.
- Right: Undo isn't offered, or takes back that price alone. README.md says that it stops at another
  tab's change.
- Seen: March is open again and its first figure is gone, or Esi's price is back at the old one.

**7. A weight that's retyped across putting the page away is left half typed.**
- Input: Ama's weight is 1600. Retype it as far as 16, hide and show the page (`tab.hide()`), type
  00, and press Tab.
- Right: 1600, which is what the field held when it was left.
- Seen: the field goes back to 16.

### For the owner to decide

Each was tried, and could leave a wrong figure. The first five are README.md's own limits, with
everyone starting at GH₵20 for 1,000 g.

- **Late weighings.** Ama's heap is found to be 800 g, and the next week Esi's is too. If Ama is
  stopped or replaced in that week, the index is 139.75, though both kilos rose by 25%.
- **Handovers.** Yaa's lender is replaced in the week that Esi's heap is found to be 800 g. The index
  stays at 111.80.
- **A leaver's filled-in price** leaves the index at 111.80, with every price back where it began.
- **A measure that once went unweighed.** Ama goes between a 1,000 g heap and a bowl, both at GH₵20.
  The bowl is later weighed at 2,000 g, and the index never leaves 100.00.
- **A change of spending** leaves the index at 94.57, with every price back where it began.
- **An older backup replaces closed months.** March was closed at 105.90. After opening a backup from
  before that, it closed at 120.71 and wasn't marked as revised. The dialog doesn't mention months.
- **Both measures weighed in the week of a change.** Ama goes from a GH₵20 heap to a GH₵60 bowl, and
  both are first weighed that week, at 1,000 g and 2,000 g. The index stays at 100.00, and the page
  says that they "can't be compared without a weighing of each".

## 2027-01-09, at d7bde45

A second look at the same code, where the review above didn't go. Its bugs stand, and these are
numbered after them.

Tried in Chromium, through page tests that aren't committed: the points in "Why it moved", a failed
save with a second tab open, Undo to its limit and Redo, the ledger's search, sorting the ledger and
the months, the chart by touch, double presses in dialogs and menus, swapping the book under each
screen, five languages and three time zones, and a backup with a byte-order mark. A book of 520 weeks
and 60 stalls, 36 of them weighed every week in season, wasn't slow. Nothing panicked.

### Bugs, worst first

**8. "Why it moved" gives points by a product's place in the list, and can name the wrong main cause.**
- Input: tomatoes and then onions are added, each with a spending of GH₵50 and one seller at GH₵20.
  In week 2 tomatoes are GH₵31 and onions GH₵30.
- Right: tomatoes come first, with more points. They rose further, and README.md says that a product
  adds to the index by its share of the spending, which is the same for both.
- Seen: onions come first with +27.98, and tomatoes have +24.50. If onions were added first, the same
  prices give tomatoes +30.01 and onions +22.47. The index is 152.48 both ways, which is right.
- It doesn't cancel when prices come back. If both go GH₵20, 30, 20, "Since week 1" gives tomatoes
  −5.06 and onions +5.06, though their prices were the same in every week.
- The causes are skewed too. Ama alone goes from GH₵20 for 1,000 g to GH₵25 for 800 g, and back, four
  times. "Since week 1" has Price tags −25.00 and Size of measures +25.00, though neither has changed
  and the headline says 0.0% for both. The Index CSV has the same points.

**9. After a failed save, Undo erases another tab's work, even a closing.**
- Input: open book G in two tabs. With the storage full (`set_storage_full`), log GH₵22 for Ama and
  GH₵23 for Esi in the first. Free the storage, and log GH₵24 for Yaa in the second. Press Undo in
  the first.
- Right: Yaa's GH₵24 stays. README.md says that Undo stops when another tab changes the book.
- Seen: Yaa is back at GH₵20 in both tabs and in the saved book, and the warning goes away. In a longer
  book, March was closed in the second tab and was open again after the Undo. This is the harm of bug
  6, but no message between the tabs was held back.
- Until that Undo, the first tab doesn't show the second's change, and saves nothing more although
  there's room. Its warning stays, but doesn't say that another tab has written.

### For the owner to decide

Each was tried, and none is under Limits in README.md. Everyone starts at GH₵20 a heap.

- **Adding a seller can leave the index off for good.** Ama and Esi sell tomatoes. In week 2 Esi asks
  GH₵30, and Yaa joins at GH₵20. In week 3 all three ask GH₵20, and the index is 106.99. Nobody left
  or missed a week. README.md promises 100.00 only where nobody comes or goes.
- **A lender who has given up a measure goes on lending it.** Ama's and Esi's heaps weigh 1,000 g,
  and Yaa borrows. From week 2 Ama sells by the bowl, at the same price for a kilo. Esi's heap is
  800 g in week 5, but Yaa keeps Ama's old 1,000 g. The index is 107.72, and would be 116.04 if she
  followed Esi.
- **A product can be dearer since week 1 and have points below zero.** With equal spending, tomatoes
  go GH₵20, 40, 40, 22, and onions 20, 20, 30, 30. Tomatoes show "+10.0% since week 1" and −3.34.
- **Moving the first day hides a revision.** March is closed at 105.90 and reopened. The first day is
  moved by one day, a price is changed, and it closes at 120.71 with no mark. README.md says that
  first figures are forgotten, but the form doesn't.
- **An empty week counts in its month.** With the index at 100.00 and 150.00, March is 125.00. Pressing
  New week makes it 133.33, and Months doesn't call that provisional. After a reload the week can't be
  removed.
- **Smaller things.** Redo turns to the week that was showing before Undo, so the price that it puts
  back may be out of sight. A finger that's dragged across a chart turns no weeks, though a tap does.
  The ledger's search finds nothing for "borrowed", "not weighed" or "GH₵33.00", which its rows show.
