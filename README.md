# Market Price Round Book

A collector's weekly log that turns prices for heaps, bowls and tins into a steady food index. In a
Ghanaian market a heap of tomatoes can shrink while its price stays put, so the page works in prices
by weight, and shows how much of a rise the price tags alone would have missed.

It runs in the browser with no server, and keeps the book in that browser. It's written in Stet,
whose pages are experimental, and has been tried only in Chromium.

## Using it

It opens on a sample with made-up prices. **Start your own book** when you've seen enough.

- **Round** is where you write. Log each seller's price and measure, and its weight if you weighed
  it, or press Same, Away or None. A field is saved when you leave it, or leave the page, and the
  press that leaves it still does its own job. A seller's menu has Replace, which advises logging a
  price first if she has none this week. **New week** opens the next round.
- **A price or a weight** can't have an exponent. It can have a comma only after the thousands, as in
  1,200, and then no leading zero.
- **A price or a weight that's refused** is told of in its row. On any other screen or week, a notice
  says what wasn't saved, for which stall and week, and why. It stays until the notice is dismissed or
  that price or weight is typed again. A later press on her Same, Away or None settles a price too.
- **Use for the others** is on a seller's row once she has a weight in the week that's showing. It
  enters that weight for the product's other sellers, and says who got it, and who was passed over and
  why. One Undo takes back the whole press.
- **Index** has the figure, why it moved, the measure that has shrunk most, and what to weigh next.
  A weight that's typed there waits for Save. Click or drag on a chart to turn to another week.
- **Basket** charts each seller's price for a kilo, and **Ledger** lists every price and gives CSVs.
- **Months** has each month's figure and its changes, and gives a CSV. Close a month there once it's
  reported, and reopen it to correct it.
- **Book** downloads and opens backups. Undo goes back 50 changes, until the page is reloaded or
  another tab changes the book. If the browser can't save, a warning stays in sight, and it asks
  before the page is left. If another tab changes the book meanwhile, this one saves nothing more. It
  says so, and offers its own copy as a download. If the saved book can't be read, the page shows the
  sample and offers the text as a download, exactly as it was saved. The Book menu offers each such
  text for as long as the browser has it.

```sh
stet run --watch                  # serves it at http://127.0.0.1:8080, with Node 22.15 or later
stet prove --thorough             # proves the claims
stet test --thorough --scripts    # runs the tests, a few of them in Chromium
stet release                      # writes the site to site/dist
```

The rules are in site/src/rules, the saved book in site/src/notebook.stet, and the screens in
site/src/views.

## The rules that it keeps

The proofs cover the book's changes and its arithmetic, though not that they always finish. These are
only tested, for every rule below, and REVIEWS.md lists open bugs in the first:
- The screens: what they show, reading what's typed, and writing it to the right stall, measure and
  week.
- Saving, backups, Undo, and using two tabs.
- Telling from a seller's dates when she's on the round or leaving.
- Turning prices into logarithms, in which the index is worked out, and those back into figures and
  prices.

**While a month is closed, nothing that's done in the book changes its figure, or its weeks' index,
prices, weights and filled-in marks.** Opening a backup, a new book or the sample replaces the whole
book, closed months and all, and Undo can take back a closing.
- Proved, for each edit that the page offers: it keeps what was written for the closed weeks, their
  spending and the first day. Whoever is added or deleted had no part in them.
- Proved to follow from that: each closed week has exactly the same index, each stall has the same
  price, weight and mark in it, and each closed month has the same figure.
- Proved: an entry or a weighing at one of the book's stalls is refused just when its week is closed,
  and a deletion just when a closed week rests on it. A new spending goes to every open week and
  those to come.
- Only tested: that a closed month keeps its counts of prices, and its index from price tags alone.

**Closing or reopening a month never by itself changes a figure.**
- Proved: every entry, every week's index and every month's figure is as it was, and the latest week
  stays open. The figure at a month's first closing is recorded, and no later closing or reopening
  replaces that record.
- Proved: the mean of a list of figures, and the change from one to another, are rounded to the
  nearest, with halves away from zero.
- Only tested: which weeks are a month's, which months it's compared with, which can be closed or
  reopened, the mark on a revised one, the products' shares, and the CSV.

**Replacing a seller with a dearer one never by itself raises the index.**
- Proved: Replace leaves the index of every week in the book exactly as it was, whatever the newcomer
  charges and whatever her measure weighs. It's accepted whenever the old seller is on the round and
  the name is free.
- Proved for later weeks too: multiply all of a seller's prices by one number, and all her weights by
  another, and every week's index is exactly the same. Her own changes do count, and so does when
  she's weighed. Losing the old seller can still leave later weeks too high or too low (see Limits).
- Proved: a seller's price is only ever compared with her own last one, or her last in that measure.
  The index can't rise in a week unless a compared seller's price went up, her measure is taken to
  have got lighter, or a fall that had counted for her is taken off. Likewise it can't fall.
- Only tested: which spellings count as the same name.

**In a book with no weighings, where nobody comes or goes and the spending is the same in every week,
the index is 100.00 whenever every seller is back at her week 1 price and measure.**
- Proved: a price in a measure that she has sold by before is always compared, with the price that
  the rule below chooses. Whatever the index counted for her in the weeks between is then taken off.
  If she only missed those weeks, that's what was filled in.
- Only tested: the 100.00 itself, and that no two of a product's sellers share an id, which the proof
  assumes. It's also tested that, once everyone is back, weeks in an unweighed measure leave the index
  as missed weeks would.

**Stop visiting and Put back never rewrite the weeks that have gone by.**
- Proved: she's on the round in just the same earlier weeks, and every week's index is exactly as it
  was. That leaves out a backup that was edited to give a price to a seller who's off the round.
- Only tested: that the earlier weeks of the ledger stay as they were.

**An unavailable item is never priced at zero, and every filled-in price is marked.**
- A price's type has no zero, so none can be logged, filled in or read from a backup.
- Proved: a price by the kilo is right to the pesewa, and is at least one pesewa. After her first
  price, a seller has a price in each week that she's on the round. It's marked as filled in exactly
  when none was logged. The ledger has a row for every price and no others, and each row has the
  logged price or else the mark.
- Proved: a filled-in price is her last real one, in the same measure, moved as a product has moved
  since, to the nearest pesewa within the limits on a price.
- Only tested: that it's her own product's move, the counts of filled-in prices, and the mark in the
  CSV. So are a ledger row's measure, weight and filled-in amount, and that no row comes twice.

**A weighing applies only to the product and measure that were weighed.**
- Proved: the weight behind each price is a real weighing of that product in that measure. It's her
  own latest one, or else the latest of the lender that the rule below chooses. A filled-in price
  keeps the weight of her last real one.
- Proved: her own weighings count as they stood at her two prices, or at her first weighing, and her
  lenders' only for changes found between those prices. A change of size is always two weighings at
  one stall.
- Proved: writing a weighing changes no other weighing, no price and no other product. Changing an
  entry's measure takes no weighing with it.

**Use for the others leaves the book just as typing the weight at each stall that got it would.**
- Proved: it goes to just the sellers that the rule below names, each is left as typing it there
  leaves her, and nothing else in the book changes. It's offered exactly when the week is open, the
  seller has a weight, and somebody would get it.
- Proved: it replaces no weight, changes no price, Away or None, and gives no seller who has a price
  that week a weight for another measure.
- Only tested: that it goes by the measures that the rows show, and what it says afterwards.

**No seller's measure is taken to have changed twice for the same stretch of weeks.**
- Proved: when she follows two changes in one measure, the second starts from a weighing that's no
  earlier than the week in which the first was found. She follows none that's found after her own
  first weighing. A weighing finds a change exactly when it differs from the one before.
- Only tested: that "already in" means in the proof what it means below.

**After her first price, missing weeks never alters which changes a borrower follows.**
- Proved: until she's weighed, each change that's found at the stall that lent in the week before is
  hers to follow, unless one that's already in her measure rules it out. Which those are is the same
  whatever weeks she misses, and each counts at her next price in that measure, and at no other.
  That leaves out a backup that was edited to give her a price while she's off the round.

**Entering a seller's first weighing never changes that week's index,** unless she has just changed
to that measure from a weighed one, since it may let the two be compared by weight.
- Proved, for a weight that's typed at a stall, and for Use for the others when it's such a weighing
  for all who get it. A newcomer's weight, which goes in with Replace, is covered above.

**The index moves as far as its sellers did, and says why.**
- Proved, to a few billionths for each product: a product moves by the mean of its compared sellers'
  changes, less what's taken off for each, and adds to the index by its share of that week's spending
  on the products that were compared. One with no seller to compare moves as the basket does.
- Proved: the index never moves further than the seller who moved furthest, if what's taken off for
  her counts as part of her move. So putting a fill-in right can move it though no price has changed.
- Proved: price tags, sizes and fill-ins each get their own part of a product's move. The points that
  are worked out for a week, or since week 1, add up to the change in the index as it's shown.
- Only tested: that each figure is within a hundredth of its share, wherever its product is in the
  list, and that a cause that did nothing gets 0.00. So are gathering the points for "Why it moved"
  and the CSV, the index from price tags alone, and the measure that has shrunk most.

**Undo and Redo take back only what was done in that tab.**
- Checked on every press: they do nothing if the saved book isn't the one that this tab last knew. In
  a tab that can't save because another has written, they change just its own copy.
- Only tested, with two tabs at random, storage that fills, and changes that a tab doesn't hear of.

**Weigh next** is proved to list just the stalls that the rule below names, each with its measure and
the right kind of reason, in that rule's order. Which neighbour it names is only tested.

The index, its explanation, the ledger and Weigh next are also compared with plain models on drawn
markets. Those have several products and twelve weeks, in which sellers borrow, join, leave, come
back, miss weeks, change measure and are replaced, and the spending changes. The months have a plain
model too, and every kind of change is tried at random on markets with closed months. Page tests read
back the figures, lists and charts against answers worked out by hand, and try the marks and the
fields on drawn markets.

## What the brief left open

- **The index** is 100 in week 1. A product moves by the geometric mean of its sellers' changes, and
  the basket by the geometric mean of its products, weighted by household spending. Changing an
  entry in an open week works the weeks from there on out again.
- **Points** in "Why it moved" and the Index CSV go by logarithms. Each cause, in each product,
  multiplies the index by some factor, and the index's change is shared in proportion to those
  factors' logarithms. If they cancel, each gets the index times its factor's natural logarithm.
  "Since week 1" shares out the whole change in one go, so it needn't be the sum of the weeks' points.
  Figures are rounded up or down so that they add up, and the order of the products can decide only
  where a spare hundredth goes.
- **A month** has the weeks whose dates are in it. Its figure is the mean of their index as it's
  shown, and its changes are from the figures as they're shown. Halves round away from zero. A change
  is blank if the book doesn't have the earlier month, or its figure is 0.00.
- **Closing** goes from the earliest open month, once the book has a week in a later one. Nothing can
  be logged, weighed or cleared in a closed week, and no seller added to it. A seller who was on the
  round in one can't be deleted, nor can her product. The first day can't change while a month is
  closed, but names and pictures can. A fill-in that's put right later counts in that later week.
- **Reopening** goes from the latest closed month. One that's closed again at a figure other than its
  first is marked as revised, with that first figure, for as long as it's closed. So is a closed one
  whose figure a newer version of the page works out differently. Changing the first day forgets the
  first figures.
- **A change of spending** applies to every open week and those to come, and so does a new product's.
  A week's move, its shares and Weigh next use that week's spending. Reopened weeks keep theirs until
  it's changed. The form shows the latest week's, and offers to use it in open weeks that differ.
- **A missing price** moves with the product's other sellers, or with the basket if there are none,
  and is put right when she's next compared. So a half-logged week can swing, and is called
  provisional. If she's back with a new measure that can't be compared, it's put right only when she
  goes back to the old one. It keeps the weight of her last real price, since the product's move has
  any shrinking in it. A seller with no price yet has none filled in.
- **A weighing** belongs to the stall where it was made, and holds from its week until the next one.
  Unweighed sellers of the same product and measure borrow the weight of the longest-serving seller
  on the round who has one, and follow its changes. That's the one who joined in the earliest week,
  or among those, who was added first. If nobody on the round has had it weighed, the seller whose
  weighing is the latest lends, and on a tie the one who was added last. With no weight at all, her
  price still counts, as if her measure hadn't changed.
- **Use for the others** gives the weight in a seller's field to those on that week's round, as if it
  were typed at each stall. It's then each one's own weighing, and one who wasn't visited still isn't.
  It passes over a seller who already has a weight that week, in any measure, who is marked Away or
  None, or whose row shows another measure. With no price yet, that's the measure that has been chosen
  there, or else her last. It isn't offered in a closed week, or when nobody would get the weight.
- **A first weighing** is only a starting point, since her heap may always have been smaller. In that
  week she's still compared as if she were unweighed. Her price for a kilo uses her own weight at
  once, and her own weighings count in the index from the next week on. If she has no price that
  week, her next one counts her lender's change up to that week, and her own after it.
- **A borrower doesn't follow a change that she may already have had.** A change of size is *found*
  in the week of a weighing that differs from that stall's previous one. It's *already in* an
  unweighed seller's measure if she followed it, or if it was found at any stall, for that product
  and measure, in or before the week of her first price in it. She doesn't follow her lender from one
  weighing to a later one if a change that's already in her measure was found in a later week than
  the first of the two. Her measure then counts as unchanged, and "Why it moved" says so. Her price
  tag still counts, and her price for a kilo still uses her lender's latest weight.
- **A borrower who misses weeks** follows just the changes that she would have with a price in that
  measure in every week since her first, whoever lent in those weeks. They count at her next price in
  it. That's so whether she was away, off the round or selling by another measure.
- **A seller who goes back to a measure** is compared by weight only if this change of measure can
  be, and every other change since her last price in it was. Otherwise she's compared with that
  price. Her weights in it, own or borrowed, then count as they do after missed weeks. What has
  counted for her since is taken off, under fill-ins: for each week between, her change if she was
  compared, and otherwise the product's move. "Why it moved" names the week, and the prices between
  stay in the ledger as logged. The index from price tags alone follows the same rule.
- **Any other change of measure** counts only if the seller has had both weighed.
- **Sellers leave** in the latest week, or after it if it has notes on them. One who's put back
  returns in the latest week, and has no prices for the weeks between. She keeps her place among the
  lenders, and her next price is compared with her own last one.
- **Weigh next** lists measures with no weight, then those whose neighbour's has changed by 5% or
  more, then borrowed ones, then those unweighed for four weeks. A neighbour's change is counted
  from the week of this measure's weighing, or from the neighbour's first if that came later. Within
  each group, they go by the weeks waited, counting this one, times the seller's share of spending.
  What's out of season is left off, and so is a seller who's leaving.

## Limits

In the examples, everyone starts at GH₵20 for a heap of 1,000 g.

- **Late weighings.** A change of size counts in the week that it's found, among the sellers who are
  on the round then, so the index can be left too high or too low when sellers come and go. Ama's
  heap is found to be 800 g and she leaves, and then Esi's is too. The index ends at 139.75.
- **Handovers.** A borrower doesn't follow her new lender in the week of a handover, since Replace
  would then move the index. Ama lends to Yaa, and is replaced in the week that Esi's heap is found
  to be 800 g. Yaa's kilo goes to GH₵25, but the index never counts that, and stays at 111.80.
- **A leaver's filled-in price** is never taken back, since her leaving mustn't move the index. Ama
  has no price in the week that Esi asks GH₵25, and is replaced. Esi goes back to GH₵20, and the
  index stays at 111.80. Logging Ama's last price first gives 100.00.
- **Measures that were once not compared by weight** may never be again, however often they're
  weighed. Ama has a week at an unweighed bowl, and from then on goes back and forth between it and
  the heap. Each bowl is compared with her last bowl and each heap with her last heap, so the index
  never counts that a kilo is cheaper by the bowl.
- **Once the spending differs between weeks,** the index needn't return to 100.00 when the prices do.
  Tomatoes go to GH₵25 while they're half of the basket, and back to GH₵20 when they're three
  quarters of it. The index ends at 94.57.
- **What can still change in a closed week** is no part of a figure. Deleting a product that had no
  seller then gives its share to the others. If a seller is stopped in the week after, she's marked as
  leaving in it, and drops off its Weigh next.
- **A refused entry** is forgotten when the page is reloaded or closed, so one that's still in its
  field then is never told of.
- **Sizes.** A book has 520 weeks, prices up to GH₵100,000, weights up to 200 kg, and a fixed list of
  fifteen measures.

## Stet's parts

It uses the look, data_table, undo, uploads, icons, tabs, menus, dialog, toasts and tooltips. It
leaves three that might have fitted:
- data_table's grid, for the round. That's filled in with a thumb at a stall, so it needs fields and
  buttons that are always there, and not a cell cursor.
- combobox, for measures. A fixed list suits the phone's own picker, and two spellings can't split
  one measure's weighings.
- zoomable, for the charts, where a drag turns the weeks.

A refused entry isn't a toast, since it belongs in its row, and has to go once it's put right.

Stet has no part for charts, so those are drawn by hand in SVG.
