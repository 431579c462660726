// What the runtime takes for lists, beyond the bytes of their items.

// About what a list costs, apart from its items.
pub const per_list = 48

// It may add a third to small lists, such as a chain's permutations.
const small_list_divisor = 3

// It may add a fifth to a loose roster's lists, and keep their pages once they're dropped. A half
// covers both.
const loose_list_divisor = 2

pub fn of_small_lists(bytes: Int) -> Int { bytes / small_list_divisor }

// Returns how many bytes of small lists fit in that much memory, with what's added to them.
pub fn small_lists_within(memory: Int) -> Int {
  memory / (small_list_divisor + 1) * small_list_divisor
}

pub fn of_loose_lists(bytes: Int) -> Int { bytes / loose_list_divisor }
