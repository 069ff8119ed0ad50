// Graphs this large wouldn't fit in a test.
test "of overlaps that round to the same float, the higher comes first" {
  total = 1 << 40

  // These are total / (total + 1) and (total - 1) / total.
  higher = Candidate { key: "b", raw_score: total, self_score: total + 1 }
  lower = Candidate { key: "a", raw_score: total - 1, self_score: total - 1 }
  expect F64(total) / F64(total + 1) == F64(total - 1) / F64(total)

  order = Order { measure: :overlap, query_total: total }
  expect outranks(higher, lower, order) and not outranks(lower, higher, order)
}
