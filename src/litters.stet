// Sets of products, with a bit for each.
import ./endings { Ending }

part proofs/litters

pub const brood_size = 16

// Some products of one parent. Bit b of `moves` stands for the turn that's
// brood_size * offset + b past its litter's first.
//
// Waiting mustn't cost more than the smallest row's 8 bytes, and the runtime may add a third to a
// list of these. So there's no room for another field.
pub data Brood { offset: u16, moves: u16, parent_ending: Ending }

// Products of neighboring parents, in order. `size` counts them.
pub data Litter { first_parent: Size = 0, size: Size = 0, broods: List<Brood> = [] }

pub spec fn is_set(bits: u16, bit: Int) -> Bool {
  opaque

  claim if result { 0 <= bit < brood_size and bits != 0 }

  0 <= bit < brood_size and (bits >> bit) & 1 == 1
}

pub spec fn Brood.first_turn(self, first_parent: Int, stride: Int) -> Int {
  first_parent * stride + brood_size * Int(@offset)
}

// Returns the parent, counted from the litter's first, and the move that bit 0 stands for.
pub inline fn Brood.origin(self, stride: Size) -> (Size, Size) {
  claim stride >= 1 and result.0 * stride + result.1 == brood_size * Int(@offset)
  claim result.1 < stride and (stride % brood_size != 0 or result.1 % brood_size == 0)

  if stride == brood_size { return (@offset, 0) }  // Most searches needn't divide.
  turn = brood_size * u32(@offset)
  (turn / u32(stride), turn % u32(stride))
}

// The turns of the litter's products.
pub spec fn Litter.turns(self, stride: Int) -> [Int] { turns_of(@first_parent, stride, @broods) }

// The bits that are set, from the lowest up.
pub type Bits { left: u16 }

pub inline fn Brood.bits(self) -> Bits { Bits { left: @moves } }

pub spec fn Bits.remaining(self) -> [Int] { bits_of(@left) }

pub Bits is Iterator {
  inline fn next(edit self) -> Int? {
    claim match result {
      some(bit) => (old self).remaining() == [bit] + @remaining()
      none => (old self).remaining().is_empty() and self == old self
    }

    if @left == 0 { return none }
    bit = @left.trailing_zeros()
    @left &= @left - 1
    bit
  }
}

// Keeps at most `max_size` products, and none from `end_turn` on. Returns the turn of the first one
// that it drops.
pub fn Litter.cut(edit self, stride: Size, max_size: Size, end_turn: Int) -> Int? {
  spec all = (old self).turns(stride)
  claim @size <= max_size and @size <= all.size and @turns(stride) == all[..@size]
  claim every at in 0..@size { all[at] < end_turn }
  claim result == all.get(@size)
  claim if result is some(turn) { @size == max_size or turn >= end_turn }
  claim every brood in @broods { (old self).has_kin(@first_parent, stride, brood) }

  var size = 0
  for at in 0..@broods.size {
    invariant self == old self
      and size == count_in(@broods[..at])
      and size <= max_size
      and size <= all.size

    brood = @broods[at]
    first_turn = @first_parent * stride + brood_size * Int(brood.offset)
    proof turns_of_a_brood(@first_parent, stride, @broods, at)
    for count, bit in brood.bits() {
      invariant count <= bits_of(brood.moves).size
        and _rest.remaining() == bits_of(brood.moves)[count..]
      invariant self == old self and size == count_in(@broods[..at]) + count and size <= max_size

      prove bit == bits_of(brood.moves)[count] and all[size] == first_turn + bit
      if size == max_size or first_turn + bit >= end_turn {
        @broods.truncate(at)
        @broods.push(Brood { ..brood, moves: brood.moves & ((u16(1) << bit) - 1) })
        @size = size
        proof cut_in_a_brood(@first_parent, stride, old @broods, @broods, at, count)
        return first_turn + bit
      }

      size += 1
    }
  }

  @size = size
  none
}

pub fn Litter.append(edit self, later: Litter, stride: Size) {
  proved require stride % brood_size == 0
  claim @size == old @size + later.size
    and @turns(stride) == (old self).turns(stride) + later.turns(stride)
  claim every brood in @broods {
    (old self).has_kin(@first_parent, stride, brood) or later.has_kin(@first_parent, stride, brood)
  }

  distance = (later.first_parent - @first_parent) * (stride / brood_size)
  moved = later.broods.map(brood => Brood { ..brood, offset: u16(brood.offset + distance) })
  proof {
    same_turns(later.first_parent, later.broods, @first_parent, moved, stride)
    joined_turns(@first_parent, stride, @broods, moved)
  }

  @size += later.size
  @broods.reserve_exact(moved.size)
  @broods.extend(moved)
}

// It has a brood for each group of moves of each parent, even an empty one.
pub spec fn Litter.is_whole(self, stride: Int) -> Bool {
  every at, brood in @broods {
    brood.first_turn(@first_parent, stride) == @first_parent * stride + brood_size * at
  }
}

// Whether a whole litter has the product that's this far past its first turn.
pub spec fn Litter.has_offset(self, offset: Int) -> Bool {
  offset >= 0
    and @broods.get(offset / brood_size) is some(brood)
    and is_set(brood.moves, offset % brood_size)
}

// It has a brood that's like this one of another litter, apart from its moves.
pub spec fn Litter.has_kin(self, first_parent: Int, stride: Int, brood: Brood) -> Bool {
  any own in @broods {
    own.first_turn(@first_parent, stride) == brood.first_turn(first_parent, stride)
      and own.parent_ending == brood.parent_ending
  }
}

// Takes a product out of a whole litter.
pub inline fn Litter.drop(edit self, offset: Size) {
  claim @is_laid_out_as(old self)
  claim every other in 0..brood_size * @broods.size {
    @has_offset(other) == (other != offset and (old self).has_offset(other))
  }

  edit brood = @broods[offset / brood_size]
  brood.moves &= ~(u16(1) << (offset % brood_size))
}

pub spec fn Litter.is_laid_out_as(self, other: Litter) -> Bool {
  @first_parent == other.first_parent
    and @broods.size == other.broods.size
    and every at, brood in @broods {
      brood.offset == other.broods[at].offset
        and brood.parent_ending == other.broods[at].parent_ending
    }
}

// Drops the empty broods, and counts the products.
pub inline fn Litter.tidy(edit self, stride: ProofOnly<Int>) {
  claim @turns(stride) == (old self).turns(stride) and @size == @turns(stride).size
  claim every brood in @broods { (old self).has_kin(@first_parent, stride, brood) }

  proof without_empty_broods(@first_parent, stride, @broods)
  @broods.retain(brood => brood.moves != 0)
  @size = @broods.sum(brood => brood.moves.count_ones())
}
