# Market Price Round Book

This page is a weekly log for someone who collects food prices in a Ghanaian market. She writes down
what each seller asks for a heap, a bowl or a tin, and weighs one when she can. The page turns that
into a food index, and says why the index moved. A heap of tomatoes can shrink while its price stays
put, so the page works in prices by weight, and shows how much the price tags alone would have
missed.

It runs in the browser with no server, and keeps the book in that browser. It's written in Stet,
whose pages are experimental, and has been tried only in Chromium.

## Starting it

You need Stet, and Node 22.15 or later. Run this in the project's folder, and open
http://127.0.0.1:8080.

```sh
stet run --watch
```

## Your first three weeks

The page opens on a sample with made-up prices, which you can play with.

1. Press **Start your own book**, give the market a name, and press **Start the book**. You're now
   on the **Round** screen, where prices are written.
2. Under Tomatoes, press **+ Seller** and add Ama, who sells by the heap. Add Esi in the same way.
3. Type 20 as each one's price, and 1000 as the weight of Ama's heap, in grams. A field is saved
   when you leave it. That's week 1, in which the index is always 100.
4. Press **New week**. Both still ask GH₵20, so press **Same** for each. Ama's heap is lighter, so
   type 800 as its weight.
5. Open **Index**. It reads **125.00**, and says that food is +25.0% by weight, though price tags
   alone say 0.0%. Esi's heap has never been weighed, so it *borrows* the weight of Ama's, and is
   taken to have shrunk too. "Why it moved" tells you so, and "Weigh next" asks you to weigh it.
6. Press **New week**, and press **Away** for Esi. Ama has given up her stall, so choose **Replace**
   in her row's menu, type Efua and a price of 30, and press **Replace seller**.

The index stays at **125.00**, since a dearer seller isn't a rise in prices. Efua's row has GH₵37.50
a kilo. Esi's has GH₵25.00 a kilo, and is marked as filled in, because she had no price that week.

There are three more screens. **Basket** charts each seller's price for a kilo. **Ledger** lists
every price, and gives the prices and the index as CSVs. **Months** has each month's figure and a
CSV, and is where you close a month once you've reported it. The **Book** menu downloads and opens
backups.

## What is proved, and what is only tested

```sh
stet prove --thorough             # proves the claims
stet test --thorough --scripts    # runs the tests, a few of them in Chromium
stet release                      # writes the site to site/dist
```

The rules in bold must always hold. The proofs cover the book's changes and its arithmetic, though
not that they always finish. For every rule, these parts are only tested:
- The screens: what they show, reading what's typed, and writing it to the right stall, measure and
  week. They have three known faults, which are under [Limits](#limits).
- Saving, backups, Undo, and using two tabs.
- Telling from a seller's dates when she's on the round or leaving.
- Turning prices into logarithms, in which the index is worked out, and those back into figures.

**Replacing a seller with a dearer one never by itself raises the index.**
- Proved: Replace leaves every week's index exactly as it was, whatever the newcomer charges and
  whatever her measure weighs. It's accepted if the old seller is on the round and the name is free.
- Proved for later weeks too: multiply all of a seller's prices by one number, and all her weights
  by another, and every week's index is the same. Losing the old seller can still move later weeks
  (see Limits).
- Proved: a price is only compared with that seller's own last one, or her last in that measure. The
  index can't rise in a week unless a compared price went up, a measure is taken to have got
  lighter, or a fall that had counted for a seller is taken off. Likewise it can't fall.
- Only tested: which spellings count as the same name.

**An unavailable item is never priced at zero, and every filled-in price is marked.**
- A price's type has no zero, so none can be logged, filled in or read from a backup.
- Proved: a price by the kilo is right to the pesewa, and never zero. After her first price, a
  seller has a price in each week that she's on the round, marked as filled in exactly when none was
  logged. The ledger has a row for every price and no others, with the logged price or else the
  mark.
- Proved: a filled-in price is her last real one, moved as a product has since, to the nearest
  pesewa that a price can be. It keeps that one's measure and weight.
- Only tested: that it's her own product's move, the counts of filled-in prices, and the mark in the
  CSV. So are a ledger row's measure, weight and filled-in amount, and that no row comes twice.

**A weighing applies only to the product and measure that were weighed.**
- Proved: the weight behind each price is a real weighing of that product in that measure. It's her
  own latest one, or else her lender's. A change of size is always two weighings at one stall.
- Proved: writing a weighing changes no other weighing, no price and no other product. Changing an
  entry's measure takes no weighing with it.

**A borrower's measure is never taken to have changed twice for the same weeks, and after her first
price, missing weeks never alters which changes she follows.**
- Proved: until she's weighed, she follows each change that's found at the stall that lent in the
  week before, unless one that's already in her measure rules it out. Each that she follows starts
  from a weighing no earlier than the week in which the last was found. They're the same ones
  whatever weeks she misses, and each counts once, at her next price in that measure. That leaves
  out a backup that was edited to give her a price while she's off the round.
- Only tested: that "already in" means in the proof what it means [below](#weights).

**A seller's first weighing never changes that week's index,** unless she has just changed to that
measure from a weighed one, since it may let the two be compared by weight.
- Proved, for a weight that's typed at a stall, and for Use for the others when it's such a weighing
  for all who get it.

**Use for the others leaves the book just as typing the weight at each stall that got it would.**
- Proved: it goes to just the sellers who are named [below](#weights), and nothing else in the book
  changes. It's offered exactly when the week is open, the seller has a weight, and somebody would
  get it.
- Only tested: that it goes by the measures that the rows show, and what it says afterwards.

**The index moves as far as its sellers did, and says why.**
- Proved, to a few billionths for each product: a product moves by the mean of its compared sellers'
  changes, less what's taken off for each, and adds to the index by its share of that week's
  spending on the products that were compared. One with no seller to compare moves as the basket
  does.
- Proved: the index never moves further than the seller who moved furthest, if what's taken off for
  her counts as part of her move.
- Proved: price tags, sizes and fill-ins each get their own part of a product's move. The points
  that are worked out for a week, or since week 1, add up to the change in the index as it's shown.
- Only tested: that each of those figures is within a hundredth of exact, in any order of products,
  and that a cause that did nothing gets 0.00. So are gathering the points for "Why it moved" and
  the CSV, the index from price tags alone, and the measure that has shrunk most.

**With no weighings, nobody coming or going, and the same spending in every week, the index is
100.00 whenever every seller is back at her week 1 price and measure.**
- Proved: a price in a measure that she has sold by before is always compared, with the price that's
  named [below](#sellers-and-their-measures). Whatever counted for her in the weeks between is then
  taken off. If she only missed those weeks, that's what was filled in.
- Only tested: the 100.00 itself, and that no two of a product's sellers have one id, which the
  proof assumes. So is that, once everyone is back, weeks in an unweighed measure count as missed
  weeks do.

**Stop visiting and Put back never rewrite the weeks that have gone by.**
- Proved: she's on the round in just the same earlier weeks, and every week's index is exactly as it
  was. That leaves out a backup that was edited to give a price to a seller who's off the round.
- Only tested: the earlier weeks of the ledger.

**While a month is closed, nothing that's done in the book changes its figure, or its weeks' index,
prices, weights and filled-in marks.** Opening a backup, a new book or the sample replaces the whole
book, closed months and all, and Undo can take back a closing.
- Proved: each edit that the page offers keeps what was written for the closed weeks, their spending
  and the first day, and whoever is added or deleted had no part in them. The rule is proved to
  follow from that.
- Proved: an entry or a weighing at one of the book's stalls is refused just when its week is
  closed, and a deletion just when a closed week rests on it. A new spending goes to every week that
  isn't closed.
- Only tested: that a closed month keeps its counts of prices, and its index from price tags alone.

**Closing or reopening a month never by itself changes a figure.**
- Proved: every entry, every week's index and every month's figure is as it was, and the latest week
  stays open. The figure at a month's first closing is recorded, and no later closing or reopening
  replaces it.
- Proved: a mean of figures, and the change from one to another, are rounded to the nearest, with
  halves away from zero.
- Only tested: which weeks are a month's, which months it's compared with, which can be closed or
  reopened, the mark on a revised one, the products' shares, and the CSV.

**Undo and Redo take back only what was done in that tab.**
- Checked on every press: they do nothing if the saved book isn't the one that this tab last knew.
  In a tab that can't save because another has written, they change just its own copy.
- Only tested, with two tabs at random, storage that fills, and changes that a tab doesn't hear of.

**Weigh next lists just the stalls that are named [below](#weights), in that order.**
- Proved, with each one's measure and kind of reason. Which neighbour it names is only tested.

The tests also compare the index, its explanation, the ledger, the months and Weigh next with plain
models on random markets, and read the screens back against answers worked out by hand.

## Where the code is

It's all in site/src, and a module's tests are beside it.

| Place | What's there |
|-|-|
| rules/ | The book and its arithmetic, with their claims. Start at book.stet. matching.stet pairs each price with an earlier one, index.stet links the weeks, and attribution.stet says why the index moved. |
| rules/proofs/ | Proof alone, none of which runs. Each proof that sets two books side by side gets what it needs about borrowing from same_borrowing.stet. |
| rules/\*_model.tests | The plain models, whose shared helpers are in plain_sellers.tests. The tests' books are in fixtures.tests. |
| saving.stet | Saving, Undo, and all the care for another tab's work. |
| edits.stet, notebook.stet | Every change that the page makes, and what its screens read. |
| app.stet, views/ | The frame and the screens. A typed price goes from number_field.stet to entering.stet, and on to edits.stet or refused_entries.stet. |

## The other rules

SPEC.md leaves these open.

### The index

- The index is 100 in week 1. A product moves by the geometric mean of its sellers' changes, and the
  basket by the geometric mean of its products, weighted by household spending. Changing an entry in
  an open week works the weeks from there on out again.
- A change of spending, or a new product's, applies to every open week and those to come. A week's
  move, its shares and Weigh next use that week's spending. Reopened weeks keep theirs until it's
  changed. The form shows the latest week's, and offers to use it in open weeks that differ.
- A missing price moves with the product's other sellers, or with the basket if there are none, and
  is put right when she's next compared, which can move the index. A half-logged week is called
  provisional. A seller with no price yet has none filled in.
- Points, in "Why it moved" and the Index CSV, go by logarithms. Each cause, in each product,
  multiplies the index by some factor, and the index's change is divided in proportion to those
  factors' logarithms. If they cancel, each gets the index times its factor's natural logarithm.
  "Since week 1" divides the whole change in one go, so it needn't be the sum of the weeks' points.
  Figures are rounded up or down so that they add up, and the order of the products can decide only
  where a spare hundredth goes.

### Weights

- A weighing belongs to its stall, and holds from its week until the next one. With no weight at
  all, a price still counts, as if the measure hadn't changed.
- An unweighed seller borrows the weight of that product and measure from a *lender*. That's the
  weighed seller on the round who joined in the earliest week, or among those, who was added first.
  If there's none, it's the seller whose weighing is the latest, or on a tie, who was added last.
- A borrower follows her lender's changes of size, unless she may already have had them. A change is
  *found* in the week of a weighing that differs from that stall's previous one. It's *already in*
  her measure if she followed it, or if it was found at any stall, for that product and measure, by
  the week of her first price in it. She doesn't follow her lender from one weighing to the next if
  a change that's already in was found in a later week than the first of the two. Her measure then
  counts as unchanged, and "Why it moved" says so, though her price for a kilo uses the latest
  weight. This is decided for every week since her first price, whoever lent, and whether she was
  away, off the round or selling by another measure.
- A first weighing is only a starting point, since her heap may always have been smaller. Her price
  for a kilo uses it at once, but it counts in the index only from the next week. She follows her
  lender up to its week, whether or not she has a price then.
- **Use for the others** is on the row of a seller with a weight that week. It enters that weight
  for the product's other sellers on the round, as each one's own weighing, without marking anyone
  as visited. It passes over a seller who has any weight that week, who is marked Away or None, or
  whose row shows another measure. With no price yet, a row shows the measure that was chosen there,
  or else her last. The page says who got it, and who didn't and why. One Undo takes back the whole
  press.
- Weigh next lists measures with no weight, then those whose neighbour's has changed by 5% or more,
  then borrowed ones, then those unweighed for four weeks. A neighbour's change is counted from the
  week of this measure's weighing, or from the neighbour's first if that came later. Within each
  group, they go by the weeks waited, counting this one, times the seller's share of spending.
  What's out of season is left off, and so is a seller who's leaving.

### Sellers and their measures

- A change to a new measure counts only if the seller has had both weighed. If it can't be compared,
  what was filled in for her before it is put right only when she goes back to the old one.
- A seller who goes back to a measure is compared by weight only if this change of measure can be,
  and every other since her last price in it was. Otherwise she's compared with that price, and her
  weights count as they do after missed weeks. What has counted for her since is taken off, under
  fill-ins: each week, that's her change if she was compared, and otherwise the product's move. "Why
  it moved" names the week. The index from price tags alone follows the same rule.
- Sellers leave in the latest week, or after it if it has notes on them. Replace advises logging a
  last price first, if she has none. One who's put back returns in the latest week, with no prices
  for the weeks between. She keeps her place among the lenders, and is compared with her own last
  price.

### Months

- A month has the weeks whose dates are in it. Its figure is the mean of their index as it's shown,
  and its changes are from the figures as they're shown. A change is blank if the book doesn't have
  the earlier month, or its figure is 0.00.
- Months close from the earliest open one, once the book has a week in a later one. Nothing can be
  logged, weighed or cleared in a closed week, and no seller added to it. A seller who was on the
  round in one can't be deleted, nor can her product. The first day can't change while a month is
  closed, but names and pictures can.
- Months reopen from the latest closed one. A closed month is marked as revised, with its first
  figure, whenever it has another, whether that comes from a correction or from a newer version of
  the page.

### Typing and saving

- A field on the round is saved when you leave it, or leave the page, and the press that leaves it
  does its own job too. A weight in Weigh next waits for Save.
- A price or a weight can't have an exponent. It can have a comma only after the thousands, as in
  1,200, and then no leading zero.
- An entry that's refused on the round is told of in its row. On any other screen or week, a notice
  says what wasn't saved, for which stall and week, and why. It stays until it's dismissed or typed
  again, and a later Same, Away or None settles a price too. A weight that's refused in Weigh next
  is told of only in its row.
- A click or a tap on a chart turns to that week. So does a drag with a mouse, but not with a
  finger.
- Undo goes back 50 changes, until the page is reloaded or another tab changes the book.
- If the browser can't save, a warning stays in sight, and it asks before the page is left. If
  another tab changes the book meanwhile, this one saves nothing more, says so, and offers its own
  copy.
- If the saved book can't be read, the page shows the sample, and offers the text as a download,
  exactly as it was saved. The Book menu offers each such text for as long as the browser has it.

## Limits

### Faults

These three are bugs, and haven't been fixed.
- **"Delete Yaa?" can delete another seller.** If another tab deletes Yaa and adds Efua while the
  question is open, pressing Delete removes Efua and her prices.
- **After a backup is opened, a row can show the last book's measure,** and log a price in it. It
  happens if both books are in the same week, and Away was pressed in that row.
- **A weight that's retyped across putting the page away is left half typed.** Retype 1600 as far as
  16, hide and show the page, and type 00. It's saved as 16.

### Where the index can mislead

In the examples, everyone starts at GH₵20 for a heap of 1,000 g.
- **One weighing is one sample,** so an odd heap moves the index until it's weighed again.
- **A first weight of 2,** meant as kilos, draws no caution. A later 2,000 g takes a lone seller's
  index to 0.10.
- **Late weighings.** A change of size counts among the sellers who are on the round when it's
  found. Ama's heap is found to be 800 g and she leaves, and then Esi's is too. The index ends at
  139.75.
- **Handovers.** A borrower doesn't follow her new lender in the week of a handover, since Replace
  would then move the index. Ama lends to Yaa, and is replaced in the week that Esi's heap is found
  to be 800 g. Yaa's kilo goes to GH₵25, but the index never counts that, and stays at 111.80.
- **A lender who has given up a measure goes on lending it.** Ama changes to a bowl, and Yaa keeps
  her old 1,000 g when Esi's heap is found to be 800 g. The index is 107.72, and not 116.04.
- **A leaver's filled-in price** is never taken back. Ama has no price in the week that Esi asks
  GH₵25, and is replaced. Esi goes back to GH₵20, and the index stays at 111.80.
- **Adding a seller can leave the index off for good.** Yaa joins Ama and Esi in the one week that
  Esi asks GH₵30. When all three ask GH₵20 again, the index is 106.99.
- **A season's fall in price** is never taken back if the next season has new sellers. Mangoes, a
  tenth of the basket, fall from GH₵30 to GH₵15 and go. A new seller asks GH₵30, and the index stays
  at 93.30.
- **Measures that were once not compared by weight** may never be again, however often they're
  weighed. Ama has a week at an unweighed bowl, and then goes back and forth between it and the
  heap. The index never counts that a kilo is cheaper by the bowl.
- **Both measures first weighed in the week of a change** aren't compared, though the page asks only
  for "a weighing of each". The old one has to have been weighed by her last price in it.
- **Once the spending differs between weeks,** the index needn't return to 100.00. Tomatoes go to
  GH₵25 while they're half of the basket, and back when they're three quarters. It ends at 94.57.

### Months and the page

- **A revision can go unmarked.** Moving the first day forgets the months' first figures, and
  opening an older backup replaces closed months, and neither dialog says so. A revised month also
  loses its mark if a newer version of the page works it out at its first figure.
- **An empty week counts in its month,** and the table of months doesn't call that provisional.
  After a reload, the week can't be removed.
- **A closed week can change outside its figures.** Deleting a product that had no seller then gives
  its share to the others. A seller who's stopped the week after is marked as leaving, and drops off
  its Weigh next.
- **A refused entry** is forgotten when the page is reloaded or closed, so one that's still in its
  field then is never told of.
- **Redo** turns to the week that was showing before Undo, so what it puts back may be out of sight.
- **The ledger's search** finds nothing for "borrowed", "not weighed" or "GH₵33.00", which its rows
  show.
- **A book holds** 520 weeks, prices up to GH₵100,000, weights up to 200 kg, and fifteen fixed
  measures.

## Stet's parts

The page uses the look, data_table, undo, uploads, icons, tabs, menus, dialog, toasts and tooltips.
Stet has no part for charts, so those are drawn by hand in SVG. These were left out:
- data_table's grid, for the round. That's filled in with a thumb at a stall, so it needs fields and
  buttons that are always there, and not a cell cursor.
- combobox, for measures. A fixed list suits the phone's own picker, and two spellings can't split
  one measure's weighings.
- zoomable, for the charts, where a mouse's drag turns the weeks.
- toasts, for a refused entry, which belongs in its row and has to go once it's put right.
