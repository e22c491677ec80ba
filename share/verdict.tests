import ./watch { minute }

test "the longest wait decides the reopening time" {
  statuses: [Status] = [:waiting(minute(20)), :waiting(minute(45)), :clear, :waiting(minute(30))]
  expect combine(statuses) == :waiting(minute(45))
}

test "there's no reopening time while any wait has yet to begin" {
  expect combine([:waiting(minute(20)), :missing]) is :missing
  expect combine([:waiting(minute(20)), :missing, :too_high]) is :too_high
}

test "the dome opens when every limit is clear, but not when there are none" {
  expect combine([:clear, :clear]) is :open
  expect combine([]) is :no_limits
}
