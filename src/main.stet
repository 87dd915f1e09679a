// The `tickets` command: its arguments, files, messages and exit codes.
must only panic explicitly

import cli
import io
import system
import unix { Stderr }
import ./amendment
import ./audit { Audit }
import ./clashes { Clashes }
import ./job { Job }
import ./job_file
import ./lot { Lot, text_of }
import ./notices
import ./old_writer { Damaged }
import ./places { OutOfNumbers }
import ./plan
import ./printout
import ./problems { Problems }
import ./ticket { Ticket, max_bundles }
import ./ticket_file
import ./trace { Trace }

// Writes bundle tickets for a cutting room.
type Command =
  | print(job: cli.File)  // print a job's tickets
  // amend tickets for further flaws and cloth
  | amend(job: cli.File, tickets: cli.FileOrDash, AmendOptions)
  | trace(tickets: cli.FileOrDash, TraceOptions)  // follow tickets back to their rolls
  | compare(job: cli.File)  // compare a flawless single-roll job's tickets with the old printer's

data AmendOptions {
  only_new: Bool,  // print only the tickets that aren't in TICKETS
}

data TraceOptions {
  job: cli.File?,  // also check the tickets against this job
}

Command is cli.Cli
AmendOptions is cli.Cli { only_new as "--new" }
TraceOptions is cli.Cli { job as "--job JOB" }

table Trouble  | exit_code: u8 {
  failed_check | 1
  bad_input    | 2
  lost_output  | 3
}

type Failure { trouble: Trouble, message: Text }

// A check on a set of tickets, and what it says when it passes or fails.
table Check   | if_passed: Str                     | if_failed: Str {
  for_clashes | ""                                 | "some tickets clash with earlier ones"
  against_job | "the tickets agree with the job\n" | "the tickets don't agree with the job"
}

fn Check.fail_on(self, problems: Problems) {
  if not problems.is_empty() { fail Failure { trouble: :failed_check, message: @if_failed } }
}

fn load_job(file: cli.File) -> Job {
  claim if succeeds {
    any io.read(path, _) returned source {
      path == file.path() and job_file.describes(source, result)
    }
  }

  source = io.read(file.path()) catch e { fail Failure { trouble: :bad_input, message: "{e}" } }
  job_file.read_job(source) catch e {
    fail Failure { trouble: :bad_input, message: "{file}: {e.message}" }
  }
}

fn incomplete(error: io.Error) -> Failure {
  Failure { trouble: :lost_output, message: "the output is incomplete: {error}" }
}

fn output(fill: fn(fn([u8]) fails io.Error) fails io.Error) {
  io.with_stdout(fill) catch e { fail incomplete(e) }
}

// The notices are part of the output, so this can't use io.print_error, which ignores a failure.
fn tell_cutter(lines: [Text]) {
  claim if succeeds {
    Stderr.write.calls.flat_map(call => call.args.bytes) == lines.flat_map(line => "{line}\n".bytes)
  }

  for line in lines {
    if Stderr.write("{line}\n") is :failed(reason) {
      fail incomplete(io.Error { path: "standard error", reason })
    }
  }
}

fn write_tickets(job: Job, lots: [Lot]) {
  proved require every lot in lots { lot.is_printable(job) }

  printout.check_read_back(job, lots) catch _ {
    fail Failure {
      trouble: :failed_check,
      message: "the old parser misread a ticket, so none were printed",
    }
  }

  printout.write(job, lots) catch e { fail incomplete(e) }
}

fn print_tickets(job: Job) {
  // The output is one ticket for each of the plan's lots, in order, and nothing else.
  claim if succeeds { io.printed() == text_of(job, plan.make_plan(job).lots) }

  // The cutter is told of the plan that was printed.
  claim if succeeds {
    any notices.for_print(told_job, told) returned lines {
      told_job == job and identical(told, plan.make_plan(job)) and tell_cutter(lines) returned _
    }
  }

  // No ticket is printed until the old parser has read them all back.
  claim before io.with_stdout(_) { printout.check_read_back returned _ }
  claim before printout.write(written_job, written) {
    any printout.check_read_back(checked_job, checked) returned _ {
      checked_job == written_job and checked == written
    }
  }

  planned = plan.make_plan(job)
  write_tickets(job, planned.lots)
  tell_cutter(notices.for_print(job, planned))
}

fn read_tickets(file: cli.FileOrDash, visit: fn(Ticket)) {
  ticket_file.each_ticket(io.reader_or_stdin(file.path()), visit) catch e {
    message = match e {
      Damaged(damage) => "{file.text()}: line {damage.line}: {damage.reason}"
      io.Error(error) => "{error}"
    }

    fail Failure { trouble: :bad_input, message }
  }
}

fn no_tickets(file: cli.FileOrDash) -> Failure {
  Failure { trouble: :bad_input, message: "{file.text()}: line 1: there are no tickets" }
}

fn report_trace(traced: Trace, check: Check, problems: Problems) {
  output(add => {
    add(traced.report())
    add(if problems.is_empty() { check.if_passed } else { problems.text })
  })

  check.fail_on(problems)
}

fn trace_tickets(file: cli.FileOrDash) {
  var traced = Trace.new(), seen = Clashes.new(), problems = Problems.new()
  read_tickets(file, ticket => {
    traced.add(ticket)
    if seen.add(ticket) is some(clash) { problems.add(clash.describe(ticket)) }
  })

  if traced.is_empty() { fail no_tickets(file) }
  report_trace(traced, :for_clashes, problems)
}

fn audit_tickets(file: cli.FileOrDash, job: Job) {
  var traced = Trace.new(), audited = Audit.new(job, :trace)
  read_tickets(file, ticket => {
    traced.add(ticket)
    audited.add(ticket)
  })

  // A job has no tickets if all its pieces are flawed, and none can be recut.
  if traced.is_empty() and not plan.make_plan(job).lots.is_empty() { fail no_tickets(file) }
  report_trace(traced, :against_job, audited.finish())
}

// Refuses tickets that differ from the job by more than further flaws and cloth explain.
fn load_in_use(file: cli.FileOrDash, job: Job) -> List<Lot> {
  claim if succeeds { amendment.could_be_in_use(job, result) }
  claim if succeeds {
    any Audit.finish(_) returned problems { problems.is_empty() }
  }

  var in_use = List<Lot>(), audited = Audit.new(job, :amend)
  read_tickets(file, ticket => {
    audited.add(ticket)
    if not audited.has_problems() {
      lot = amendment.lot_on(ticket, job) else panic("the audit refuses a ticket that has no lot")
      in_use.push(lot)
    }
  })

  problems = audited.finish()
  tell_cutter(problems.text.lines().map(line => Text(line)))
  Check.against_job.fail_on(problems)
  in_use
}

fn amend_tickets(job: Job, file: cli.FileOrDash, only_new: Bool) {
  // The output is the amendment of the tickets that were loaded, and the cutter is told of it.
  claim if succeeds {
    any amendment.amend(amended_job, in_use) returned done {
      amended_job == job
        and load_in_use(file, job) returned in_use
        and io.printed() == text_of(job, if only_new { done.issued } else { done.lots })
        and any notices.for_amend(told_job, told) returned lines {
          told_job == job and identical(told, done) and tell_cutter(lines) returned _
        }
    }
  }

  // No ticket is printed for a set that's refused, or until the old parser has read them all back.
  claim before io.with_stdout(_) {
    amendment.amend returned _ and printout.check_read_back returned _
  }

  claim before printout.write(written_job, written) {
    any printout.check_read_back(checked_job, checked) returned _ {
      checked_job == written_job and checked == written
    }
  }

  amended = amendment.amend(job, load_in_use(file, job)) catch OutOfNumbers {} {
    fail Failure { trouble: :bad_input, message: "a new bundle's number would pass {max_bundles}" }
  }

  write_tickets(job, if only_new { amended.issued } else { amended.lots })
  tell_cutter(notices.for_amend(job, amended))
}

fn compare_printers(job: Job) {
  lots = plan.make_plan(job).lots
  difference = printout.compare(job, lots) catch e {
    fail Failure {
      trouble: :bad_input,
      message: "the old printer can't print this job: {e.message}",
    }
  }

  if difference is some(found) {
    output(add => add("The old printer:\n{found.old_text}This command:\n{found.new_text}"))
    fail Failure { trouble: :failed_check, message: "ticket {found.ticket} differs" }
  }

  output(add => add("same bytes as the old printer: {lots.size.with_noun("ticket", "tickets")}\n"))
}

fn run(command: Command) {
  // No command succeeds after losing something that it wrote to standard error.
  claim if succeeds {
    every Stderr.write(_) returned outcome { outcome is :done }
  }

  claim if succeeds and command is :print(file) {
    any load_job(loaded) returned job {
      loaded == file and io.printed() == text_of(job, plan.make_plan(job).lots)
    }
  }

  match command {
    :print(file) => print_tickets(load_job(file))
    :amend(record, file, options) => amend_tickets(load_job(record), file, options.only_new)
    :trace(file, TraceOptions { job: none }) => trace_tickets(file)
    :trace(file, TraceOptions { job: some(record) }) => audit_tickets(file, load_job(record))
    :compare(file) => compare_printers(load_job(file))
  }
}

fn main() -> u8 {
  // Exit code 0 means that the command succeeded, and nothing is added to its output.
  claim if result == 0 { run never failed }
  claim before run(asked) {
    any cli.read<Command>(_, _, _, _, _) returned given { given == asked }
  }

  claim every cli.read<Command>(_, _, _, _, _) returned _ { run.calls.size == 1 }
  claim never uses Stdout except [run, cli.read, cli.report]

  command = cli.read<Command>("tickets") catch e { return cli.report(e) }
  run(command) catch failure {
    return io.report(failure.trouble.exit_code, "tickets: {system.unquoted_line(failure.message)}")
  }

  0
}
