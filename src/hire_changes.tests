// What these tickets share. Each kind's own rule is tested with its subject, in src/tests.
import ./main { with_server }
import ./tests/helpers { start_june_job }

with main

test "each refusal for too few pieces says how many there are, and of what sort" {
  with_server(() => {
    job = start_june_job(noticed: 30)
    too_many = [(job.tube, 101)]
    expect job.give_notice(too_many).text_at("error")
      == "Only 70 of part 1 are out and not yet under notice."
    expect job.withdraw("2026-06-09", too_many).text_at("error")
      == "Only 30 of part 1 are on the site and under notice on that date."
    expect job.write_off(none, [(job.tube, 1), (job.board, 1)]).text_at("error")
      == "Only 0 of part 2 can be written off on that date. The rest weren't out, have come back or are waiting for the yard's count."
  })
}
