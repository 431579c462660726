test "an element costs its row and 8 bytes of slots" {
  pricing = each(Pricing.all)
  expect Limit.within(Layout(16), 15, pricing) is none
  expect Limit.within(Layout(16), 16, pricing) == Limit { capacity: 1, bytes: 16, pricing }
  expect Limit.within(Layout(17), 100, pricing) == Limit { capacity: 3, bytes: 96, pricing }
  expect Limit.within(Layout(16), 1 << 50, pricing)?.capacity == slots.max_room
}
