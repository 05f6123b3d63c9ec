// A book is one market's round: its products, their stalls, and the weeks that have been opened.
import json { Json }
import time
import unicode
import ./index { Points }
import ./product { Picture, Product, Spending }
import ./proofs/closed_weeks { agree_on_closed_weeks }
import ./proofs/pairing { has_no_part }
import ./stall { Entry, Stall }
import ./units { Measure, Name, Week }

pub type FirstDay = time.Date where 1957 <= it.year <= 2999, "Choose a day from 1957 to 2999."

pub data Book {
  market: Name,
  first_day: FirstDay,
  last_week: Week = 0,
  products: List<Product> = [],
  is_sample: Bool = false,
  // The weeks before this one are closed. They make up whole months.
  open_from: Week = 0,
  // The figure at which each month was first closed.
  first_figures: Map<time.YearMonth, Points> = Map(),
}

pub Book is Json

// Names a stall by its product's id and its own.
pub data Place { product: Int, stall: Int }

pub table Refusal     | message: Str {
  gone                | "That's no longer on the round. It may have been changed in another tab."
  product_exists      | "The basket already has a product with that name."
  seller_exists       | "A seller with that name is already listed. Add an initial to tell them apart."
  book_is_full        | "This book is full. Download a backup, and start a new one."
  week_is_closed      | "That week is closed. To correct it, reopen its month on the Months screen."
  seller_is_reported  | "This seller was on the round in a closed month, so can't be deleted. Use Stop visiting instead."
  product_is_reported | "This product had a seller on the round in a closed month, so can't be deleted. Use Stop visiting on its sellers instead."
  first_day_is_fixed  | "The first day can't change while a month is closed."
  months_changed      | "Nothing was done, since the months have been changed in another tab."
  book_changed        | "Nothing was done, since another tab has changed the book."
  weight_is_gone      | "Nothing was done, since that weight has been cleared in another tab."
}

// Reads a saved book. The page finds things by their ids, so it refuses one in which two share one.
// It also refuses one in which the latest week is closed, or part of a month is.
pub fn read(text: Str) -> Book? {
  claim if result is some(found) { found.open_from <= found.last_week }

  book = try json.try_decode<Book>(text)
  is_sound = are_distinct(book.products.map(product => product.id))
    and book.products.all(product => are_distinct(product.stalls.map(stall => stall.id)))
    and book.open_from <= book.last_week
    and (book.open_from == 0 or book.month_of(book.open_from - 1) < book.month_of(book.open_from))
  if is_sound { book } else { none }
}

fn are_distinct(ids: [Int]) -> Bool { Set.of(ids).size == ids.size }

fn next_id(ids: [Int]) -> Int { (ids.max() else 0) + 1 }

pub fn is_same_name(a: Str, b: Str) -> Bool { unicode.name_key(a) == unicode.name_key(b) }

pub fn Book.day_of(self, week: Week) -> time.Date {
  @first_day.plus_days(week * 7) else panic("a book starts long before the calendar ends")
}

pub fn Book.month_of(self, week: Week) -> time.YearMonth { @day_of(week).year_month() }

pub fn Book.is_closed(self, week: Week) -> Bool { week < @open_from }

pub fn Book.check_open(self, week: Week) {
  if @is_closed(week) { fail Refusal.week_is_closed }
}

pub fn Book.describe(edit self, market: Name, first_day: FirstDay) {
  claim agree_on_closed_weeks(old self, self, :nothing)
  claim fails == (first_day != old @first_day and @open_from > 0)
  claim if succeeds and first_day != old @first_day { @first_figures.is_empty() }

  if first_day != @first_day {
    if @open_from > 0 { fail Refusal.first_day_is_fixed }
    (@first_day, @first_figures) = (first_day, Map())
  }

  @market = market
}

pub fn Book.open_next_week(edit self) {
  claim agree_on_closed_weeks(old self, self, :nothing)

  @last_week = Week.of(@last_week + 1) else fail Refusal.book_is_full
}

pub fn Book.product_position(self, id: Int) -> Size {
  @products.find_where(product => product.id == id) else fail Refusal.gone
}

// Returns the positions of a stall's product in the book, and of the stall in that product.
pub fn Book.position(self, place: Place) -> (Size, Size) {
  claim if succeeds {
    result.0 < @products.size
      and @products[result.0].id == place.product
      and result.1 < @products[result.0].stalls.size
      and @products[result.0].stalls[result.1].id == place.stall
  }

  claim fails
    == not (@products.first_where(it => it.id == place.product) is some(product)
      and product.stalls.any(stall => stall.id == place.stall))

  at = @product_position(place.product)
  (at, @products[at].stalls.find_where(stall => stall.id == place.stall) else fail Refusal.gone)
}

pub fn Book.stall(self, place: Place) -> edit Stall fails Refusal {
  (product, stall) = @position(place)
  @products[product].stalls[stall]
}

pub fn Book.log(edit self, place: Place, week: Week, entry: Entry?) {
  claim agree_on_closed_weeks(old self, self, :nothing)
  claim if (old self).position(place) returns (product_at, stall_at) {
    fails == @is_closed(week)
      and (fails or @products[product_at].stalls[stall_at].entries.get(week) == entry)
  }

  @check_open(week)
  @stall(place).log(week, entry)
}

// Marks each of a product's stalls that has no entry yet as having none for sale.
pub fn Book.log_out_of_season(edit self, product_id: Int, week: Week) {
  claim agree_on_closed_weeks(old self, self, :nothing)

  @check_open(week)
  for edit stall in @products[@product_position(product_id)].stalls {
    if stall.is_on_round(week) and not stall.entries.has(week) { stall.log(week, :none_for_sale) }
  }
}

// Returns the new product's id.
pub fn Book.add_product(edit self, name: Name, picture: Picture, spending: Spending) -> Int {
  claim if fails {
    identical(self, old self)
  } else {
    agree_on_closed_weeks(old self, self, :product(old @products.size))
  }

  if @products.any(other => is_same_name(other.name, name)) { fail Refusal.product_exists }
  id = next_id(@products.map(product => product.id))
  @products.push(Product { id, name, picture, spending, added: @open_from })
  id
}

// A new spending applies to every open week. With none, each week keeps its own.
pub fn Book.edit_product(edit self, id: Int, name: Name, picture: Picture, spending: Spending?) {
  claim agree_on_closed_weeks(old self, self, :nothing)
  claim if succeeds and (old self).product_position(id) returns at {
    every week: Week {
      was = (old self).products[at].spending_in(week)
      @products[at].spending_in(week) == if @is_closed(week) { was } else { spending else was }
    }
  }

  is_taken = @products.any(other => other.id != id and is_same_name(other.name, name))
  if is_taken { fail Refusal.product_exists }
  edit product = @products[@product_position(id)]
  (product.name, product.picture) = (name, picture)
  if spending is some(amount) { product.spend_from(@open_from, amount) }
}

// Returns a product's share of a week's spending, in percent.
pub fn Book.basket_share(self, product: Product, week: Week) -> F64? {
  if not product.is_in_basket(week) { return none }
  whole = @products.sum(it => if it.is_in_basket(week) { Int(it.spending_in(week)) } else { 0 })
  100.0 * F64(product.spending_in(week)) / F64(whole)
}

// Whether a closed week rests on this stall.
pub fn Book.has_reported(self, stall: Stall) -> Bool { stall.has_part_before(@open_from) }

pub fn Book.delete_product(edit self, id: Int) {
  claim match (old @products).find_where(product => product.id == id) {
    some(at) if succeeds => agree_on_closed_weeks(self, old self, :product(at))
    else => identical(self, old self)
  }

  claim if (old self).product_position(id) returns at {
    succeeds == every stall in (old @products)[at].stalls { has_no_part(stall, @open_from) }
  }

  at = @products.find_where(product => product.id == id) else return
  if @products[at].stalls.any(stall => @has_reported(stall)) { fail Refusal.product_is_reported }
  _ = @products.remove(at)
}

// Makes an empty stall for a seller who is new to this product.
pub fn new_stall(product: Product, seller: Name, measure: Measure, week: Week) -> Stall {
  if product.stalls.any(other => is_same_name(other.seller, seller)) { fail Refusal.seller_exists }
  id = next_id(product.stalls.map(stall => stall.id))
  Stall { id, seller, first_measure: measure, joined: week }
}

pub fn Book.add_seller(
  edit self,
  product_id: Int,
  seller: Name,
  measure: Measure,
  week: Week,
) -> Place {
  claim if fails { identical(self, old self) }
  claim if succeeds and (old self).product_position(product_id) returns at {
    agree_on_closed_weeks(old self, self, :stall(at, (old @products)[at].stalls.size))
  }

  claim if (old self).is_closed(week) { fails }

  @check_open(week)
  edit product = @products[@product_position(product_id)]
  stall = new_stall(product, seller, measure, week)
  place = Place { product: product_id, stall: stall.id }
  product.stalls.push(stall)
  place
}

pub fn Book.rename_seller(edit self, place: Place, seller: Name) {
  claim agree_on_closed_weeks(old self, self, :nothing)

  stalls = @products[@product_position(place.product)].stalls
  is_taken = stalls.any(other => other.id != place.stall and is_same_name(other.seller, seller))
  if is_taken { fail Refusal.seller_exists }
  @stall(place).seller = seller
}

pub fn Book.delete_seller(edit self, place: Place) {
  claim if fails or (old self).position(place) fails { identical(self, old self) }
  claim if (old self).position(place) returns (product_at, stall_at) {
    succeeds == has_no_part((old @products)[product_at].stalls[stall_at], @open_from)
      and (fails or agree_on_closed_weeks(self, old self, :stall(product_at, stall_at)))
  }

  product_at = @product_position(place.product)
  at = @products[product_at].stalls.find_where(stall => stall.id == place.stall) else return
  if @has_reported(@products[product_at].stalls[at]) { fail Refusal.seller_is_reported }
  _ = @products[product_at].stalls.remove(at)
}
