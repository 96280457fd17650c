import ./task_file { parse }

test "a full span can have 2,000,000 jobs, and no more" {
  expect usable_full_span(parse("task a period 1\n0 1\ntask b period 999999\n0 1")) == 1_999_998
  expect usable_full_span(
    parse("task a period 1\n0 1\ntask b period 999999 offset 1\n0 1")
  ) fails :too_many_jobs
}

test "a full span that would be refused as a span isn't usable" {
  expect usable_full_span(parse("task a period {whole / 2}\n1 1")) fails :too_long
  expect usable_full_span([]) fails :no_tasks
}
