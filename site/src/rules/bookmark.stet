// Keeps track of one customer while the list changes. Customers have no ids, and several may be
// identical, so it goes by how the list differs. Where that leaves a doubt, the customer is lost.
// A customer's twins are all who are identical to them, counting that customer.
import ./customer { Customer }

// `position` is none if the customer is lost.
data Sighting { customers: List<Customer>, position: Size? }

// The sighting before the latest is kept, so that an Undo in another tab can be recognized.
pub type Bookmark { pub readonly customer: Customer, latest: Sighting, previous: Sighting }
  claim if @latest.position is some(at) { @latest.customers.get(at) == @customer }
  claim if @previous.position is some(at) { @previous.customers.get(at) == @customer }

pub fn Bookmark.new(customers: [Customer], position: Size) -> Bookmark {
  sighting = Sighting { customers, position }
  Bookmark { customer: customers[position], latest: sighting, previous: sighting }
}

pub fn Bookmark.position(self) -> Size? { @latest.position }

// The bookmark once the list has become `customers`.
pub fn Bookmark.following(self, customers: [Customer]) -> Bookmark {
  claim result.customer == @customer
  claim if result.position() is some(at) { customers.get(at) == @customer }

  if customers == @latest.customers { return self }
  position: Size? = match @change_to(customers) {
    :additions | :twins_stayed => @latest.position
    :undone => @previous.position
    :twins_moved_up | :twins_pushed_down =>
      @latest.position.map(at => same_twin(at, @latest.customers, customers))
    :unclear => none
  }

  Bookmark { customer: @customer, latest: Sighting { customers, position }, previous: @latest }
}

// What a difference between two lists is taken to mean. A tab can miss saves, so any number of
// edits may lie between them. The examples have a letter for each customer, and the bookmark is on
// an `a`.
type Change =
  // From xa to xaa. Customers are only added at the end, so any twin there is someone else.
  | additions
  // From xay to xy, and then back to xay. Only this finds a customer who was lost. A list that gets
  // shorter doesn't count, since removing one twin looks like undoing the addition of another.
  | undone
  // From xa to ya. Every twin is where they were. A list that has grown doesn't count, since Undo
  // may have put a twin back in the place of one whom it pushed down.
  | twins_stayed
  // From xaa to aa. Someone above was removed, and there are as many twins as before.
  | twins_moved_up
  // From ax to yax. Undo has put someone back above, and there are as many twins as before.
  | twins_pushed_down
  // From aaa to aa. There's no telling which twin has gone, or which has come back.
  | unclear

// The first Change that fits.
fn Bookmark.change_to(self, after: [Customer]) -> Change {
  before = @latest.customers
  if after.starts_with(before) { return :additions }
  if after == @previous.customers and after.size >= before.size { return :undone }
  if @latest.position is none { return :unclear }

  (was, now) = (positions_of(@customer, before), positions_of(@customer, after))
  if after.size <= before.size and was.all(at => now.has(at)) { return :twins_stayed }
  if now.size != was.size { return :unclear }
  if now[now.size - 1] <= was[was.size - 1] { return :twins_moved_up }
  if is_put_back_above(was[0], before, after) { :twins_pushed_down } else { :unclear }
}

// Whether everyone from the first twin on has moved down together. That isn't enough if they're all
// twins and nobody above has moved: aa also becomes baa if one twin is edited and another is added.
fn is_put_back_above(first_twin: Size, before: [Customer], after: [Customer]) -> Bool {
  (above, rest) = (before[..first_twin], before[first_twin..])
  has_only_twins_moved = after.starts_with(above) and rest.all(it => it == before[first_twin])
  after.ends_with(rest) and not has_only_twins_moved
}

// Twins keep their order as they move, so the second of them before is the second of them after.
fn same_twin(position: Size, before: [Customer], after: [Customer]) -> Size {
  require position < before.size
  claim after.get(result) == before[position]

  customer = before[position]
  positions_of(customer, after)[before[..position].count(other => other == customer)]
}

fn positions_of(customer: Customer, customers: [Customer]) -> List<Size> {
  claim every at: Size { result.has(at) == (customers.get(at) == customer) }

  var found = List<Size>()
  for at, other in customers {
    if other == customer { found.push(at) }
  }

  found
}
