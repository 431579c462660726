test "a list pays for its room once, and stops when the allowance does" {
  var allowance = Allowance(130), list = PaidList()
  for _ in 0..2 {
    list.clear()
    for item in 0..32 { list.push(u32(item), edit allowance) }
  }

  expect allowance.bytes == 2
  expect list.push(32, edit allowance) fails OutOfMemory {}
}
