// Remembers which expenses a month had, without copying them until it has to.
import ./expenses { Expense }

// There are two shapes for the sake of speed, since a copy at each mark would nearly double the
// cost of marking. Expenses are added at the end, so a count is enough until one is removed, which
// is rare. Each method is given the month's expenses as they are `now`.
pub type Snapshot { shape: Shape }

type Shape = first(Size) | copied(List<Expense>)

pub fn Snapshot.new(now: [Expense]) -> Snapshot {
  claim result.is_of(now, now)

  Snapshot { shape: :first(now.size) }
}

// Whether `then` is what it remembers.
pub spec fn Snapshot.is_of(self, then: [Expense], now: [Expense]) -> Bool {
  match @shape {
    :first(count) => then.size == count and then.is_prefix_of(now)
    :copied(kept) => then == kept
  }
}

// Whether it still remembers. It wouldn't if an expense had been removed without `detach`.
pub spec fn Snapshot.is_intact(self, now: [Expense]) -> Bool {
  if @shape is :first(count) { count <= now.size } else { true }
}

// Whether the month has just the expenses that it had, as they were written and in their order.
pub fn Snapshot.is_current(self, now: [Expense]) -> Bool {
  claim result == @is_of(now, now)

  match @shape {
    :first(count) => count == now.size
    :copied(kept) => kept == now
  }
}

// Has to be called before an expense is removed.
pub fn Snapshot.detach(edit self, now: [Expense]) {
  if @shape is :first(count) { @shape = :copied(copy now[..count]) }
}
