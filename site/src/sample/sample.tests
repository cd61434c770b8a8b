import ../reading/reader { read_lists }

test "the sample reads without a problem" {
  reading = read_lists(sample_lists())
  expect reading.problems.is_empty()
  expect reading.club?.members.size == 5
}
