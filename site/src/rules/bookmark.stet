// Keeps track of one customer while the list changes. Customers have no ids, and several may be
// identical, so it goes by how the list differs. Where that leaves a doubt, the customer is lost.
import ./customer { Customer }

// `position` is none if the customer is lost.
data Sighting { customers: List<Customer>, position: Size? }

pub type Bookmark { pub readonly customer: Customer, latest: Sighting, previous: Sighting }
  claim if @latest.position is some(at) { @latest.customers.get(at) == @customer }
  claim if @previous.position is some(at) { @previous.customers.get(at) == @customer }

pub fn Bookmark.new(customers: [Customer], position: Size) -> Bookmark {
  sighting = Sighting { customers, position }
  Bookmark { customer: customers[position], latest: sighting, previous: sighting }
}

pub fn Bookmark.position(self) -> Size? { @latest.position }

// The bookmark once the list has become `customers`.
pub fn Bookmark.following(self, customers: [Customer]) -> Bookmark {
  claim result.customer == @customer
  claim if result.position() is some(at) { customers.get(at) == @customer }

  before = @latest.customers
  if customers == before { return self }

  // Adding or removing a twin can bring an earlier list back too, with someone else in the place.
  is_undone = customers == @previous.customers
    and customers.size >= before.size
    and not customers.starts_with(before)

  position: Size? = if is_undone {
    @previous.position
  } else if @latest.position is some(at) {
    moved(at, before, customers)
  } else {
    none
  }

  Bookmark { customer: @customer, latest: Sighting { customers, position }, previous: @latest }
}

// Where the customer at this position has gone. A tab can miss saves, so any number of changes may
// lie between the two lists. A customer's twins are all who are identical, counting that customer.
fn moved(position: Size, before: [Customer], after: [Customer]) -> Size? {
  require position < before.size
  claim if result is some(at) { after.get(at) == before[position] }

  if after.starts_with(before) { return position }
  customer = before[position]
  (was, now) = (positions_of(customer, before), positions_of(customer, after))
  if after.size <= before.size and was.all(at => now.has(at)) { return position }

  // There's no telling which twin has gone, or which has come back.
  if now.size != was.size { return none }
  if now[now.size - 1] > was[was.size - 1] and not is_pushed_down(was[0], before, after) {
    return none
  }

  now[was.count(at => at < position)]
}

fn positions_of(customer: Customer, customers: [Customer]) -> List<Size> {
  claim every at: Size { result.has(at) == (customers.get(at) == customer) }

  var found = List<Size>()
  for at, other in customers {
    if other == customer { found.push(at) }
  }

  found
}

// Whether Undo has put someone back above this position. If only twins seem to have moved, one of
// them may instead have been changed, and another added.
fn is_pushed_down(position: Size, before: [Customer], after: [Customer]) -> Bool {
  (above, rest) = (before[..position], before[position..])
  has_only_twins_moved = after.starts_with(above) and rest.all(it => it == before[position])
  after.ends_with(rest) and not has_only_twins_moved
}
