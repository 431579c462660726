// The memory that a finished table leaves of the limit, for the work that comes after it.

pub data OutOfMemory {}

// Nothing is given back, since the runtime may keep the pages that are freed.
pub type Allowance { pub readonly bytes: Int }

pub fn Allowance.new(bytes: Int) -> Allowance { Allowance { bytes } }

pub fn Allowance.charge(edit self, bytes: Size) {
  claim fails == (bytes > old @bytes)
  claim @bytes == if succeeds { old @bytes - bytes } else { old @bytes }

  if bytes > @bytes { fail OutOfMemory {} }
  @bytes -= bytes
}

const item_bytes = 4
const min_growth = 16
const growth_divisor = 8

// A list that pays for its room before it grows. A large one grows in place.
pub type PaidList { pub readonly items: List<u32> = [], room: Size = 0 }
  claim @items.size <= @room

pub spec fn lists(items: [u32], wanted: Int) -> Bool {
  any item in items { item == wanted }
}

pub fn PaidList.new() -> PaidList { PaidList {} }

pub inline fn PaidList.push(edit self, item: u32, edit allowance: Allowance) {
  claim if succeeds { @items == old @items + [item] }
  claim allowance.bytes + item_bytes * @room == old allowance.bytes + item_bytes * old @room

  if @items.size == @room {
    growth = max(@room / growth_divisor, min_growth)
    allowance.charge(item_bytes * growth)
    @items.reserve_exact(growth)
    @room += growth
  }

  @items.push(item)
}

// Keeps the room.
pub fn PaidList.clear(edit self) { @items.clear() }
