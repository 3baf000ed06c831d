// A scene plans a slab too soon after closing to see this.
test "a bid is still pending while its slab is being closed" {
  expect result_of("1", :closing, none) == :pending
}
