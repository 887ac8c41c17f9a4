// Each item's day can lose 2.4 billion yen, so one clerk can enter this with 4,600 items.
test "a vast loss beside one yen of sales is a share of next to nothing, and not a crash" {
  expect percent(1_000_000_000_000_000 * hundredths, 1 * hundredths) is none
}
