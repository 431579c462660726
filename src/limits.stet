// The memory limit, and how many elements are sure to fit in it.
import ./rows { Layout }
import ./slots

pub type Capacity = slots.Room

// The memory limit charges either the *full price* for each element, which is the most that one may
// need, or what the table really takes.
pub type Pricing = full | real

// The *capacity* is how many elements fit at the full price. `bytes` is what that many cost, so
// it's the user's limit rounded down to whole elements.
pub type Limit {
  pub readonly capacity: Capacity,
  pub readonly bytes: Int,
  pub readonly pricing: Pricing,
}

// What README.md says that so many elements cost at the full price.
spec fn table_bytes(layout: Layout, count: Int) -> Int {
  (rows.row_bytes(layout.degree) + 8) * count
}

// Each element may come to need a row.
fn full_price(layout: Layout) -> Size { rows.word_bytes * layout.words + slots.bytes_per_element }

pub fn Limit.new(layout: Layout, capacity: Capacity, pricing: Pricing = :full) -> Limit {
  claim result.capacity == capacity
    and result.bytes == table_bytes(layout, capacity)
    and result.pricing == pricing

  Limit { capacity, bytes: capacity * full_price(layout), pricing }
}

// Returns none if not even one element fits in that much memory.
pub fn Limit.within(layout: Layout, bytes: Int, pricing: Pricing) -> Limit? {
  claim match result {
    some(limit) => limit.bytes == table_bytes(layout, limit.capacity)
      and limit.bytes <= bytes
      and limit.pricing == pricing
      and (limit.capacity == slots.max_room or table_bytes(layout, limit.capacity + 1) > bytes)
    none => table_bytes(layout, 1) > bytes
  }

  Limit(layout, try Capacity.of(min(bytes / full_price(layout), slots.max_room)), pricing)
}

// Returns the most elements that a table may count, however little they really take.
pub fn Limit.max_size(self) -> Capacity {
  if @pricing is :real { slots.max_room } else { @capacity }
}
