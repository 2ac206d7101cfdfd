// No move can add these lines any more, so a scene can't show them. test/older_counts.py checks
// that they're still sent.
test "a history from before there were batches reads as it did" (cross: ShownCross) {
  expect [Move.count(2_400), :count(1), :settle, :give_up].map(move => deed(cross, move)) == [
    "counted 2,400 seedlings",
    "counted 1 seedling",
    "confirmed the count and the share",
    "recorded that no seedlings came",
  ]
}
