// What the loops that sort a group keep true.
part of classes

spec fn has_nearest(group: Indexes, kind: Kind) -> Bool {
  every nearest in kind.nearest { is_nearest(group, nearest) }
}

spec fn are_nearest(group: Indexes, classes: [Class?]) -> Bool {
  every class in classes {
    if class is some(known) { is_nearest(group, known.nearest) }
  }
}

proof fn one_more_is_listed(batch: [Index], turn: Int) {
  require 0 <= turn < batch.size
  claim every index: Int {
    lists(batch[..turn + 1], index) == (lists(batch[..turn], index) or index == batch[turn])
  }
}
