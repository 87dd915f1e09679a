// Runs `compare` from start to finish.
import server/scenarios { CommandResult, run_command }
import ./main { refused, run_on, simple_tickets, with_tool }
import ./old_writer { OldPrinter }
import ./samples { from_r1, job_of, stray_flaw }

test "a simple job is compared with the old printer" with scenarios {
  with_tool(() => {
    expect run_command("compare simple")
      == CommandResult { stdout: "same bytes as the old printer: 4 tickets\n" }
    expect run_command("compare shirts")
      == refused(2, "the old printer can't print this job: its layers come from more than one roll")
  })
}

test "a job is compared only while it has no flaw, even a stray one" with scenarios {
  with_tool(() => {
    var job = job_of(from_r1(13), 12, sizes: 1)
    expect run_on(job, "compare job")
      == CommandResult { stdout: "same bytes as the old printer: 4 tickets\n" }

    job.layers[2].flaws.push(stray_flaw)
    expect run_on(job, "compare job")
      == refused(2, "the old printer can't print this job: it has flaws")
  })
}

test "a difference from the old printer is shown, and fails the comparison" with scenarios {
  with_tool(() => {
    first = simple_tickets[..simple_tickets.size / 4]
    OldPrinter.next.answer_next(copy first.replace("TEE", "TOP").bytes)
    expect run_command("compare simple") == CommandResult {
      exit_code: 1,
      stdout: "The old printer:\n{first.replace("TEE", "TOP")}This command:\n{first}",
      stderr: "tickets: ticket 1 differs\n",
    }
  })
}
