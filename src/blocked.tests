test "each mask is read from its own line" {
  status =
    "Name:\tmain\nSigPnd:\t0000000000000000\nShdPnd:\t0000000000008420\nSigBlk:\tfffffffe7f8bfeff\n"
  expect signals_in(status, "ShdPnd") == [:abrt, :segv, :stkflt]
  expect signals_in(status, "SigBlk") == BlockedSignal.all
  expect signals_in(status, each("SigPnd", "SigIgn")).is_empty()
}
