// A permutation's key is where it sends a few chosen points.
import ./rows { Degree, Layout }

// 2^64 over the golden ratio.
const hash_factor: u64 = 0x9e37_79b9_7f4a_7c15

// `masks` covers the fields of those points in each word of a row, so a key is never gathered or
// stored: it's just the masked row.
pub type KeyPoints { pub readonly points: List<Degree>, masks: List<u64> }

pub fn KeyPoints.new(layout: Layout) -> KeyPoints {
  KeyPoints { points: [], masks: List.filled(layout.words, u64(0)) }
}

pub fn KeyPoints.add(edit self, layout: Layout, point: Degree) {
  (word, mask) = layout.field_of(point)
  @masks[word] |= mask
  @points.push(point)
}

pub inline fn KeyPoints.hash(self, row: [u64]) -> u64 {
  var hash = hash_factor
  for at, mask in @masks {
    if mask == 0 { continue }
    mixed = hash ^ (row[at] & mask)
    hash = (mixed *% hash_factor) ^ mixed.mul_high(hash_factor)
  }

  hash *% hash_factor
}

pub type Likeness = same | same_key_only | different

pub inline fn KeyPoints.compare(self, a: [u64], b: [u64]) -> Likeness {
  require a.size == @masks.size, b.size == @masks.size
  claim (result is :same) == (a == b)

  var likeness = Likeness.same
  for at, mask in @masks {
    if a[at] == b[at] { continue }
    if (a[at] ^ b[at]) & mask != 0 { return :different }
    likeness = :same_key_only
  }

  likeness
}
