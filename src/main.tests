// Runs the real main on a simulated machine. Each command has its tests in a file of its own, such
// as print_command.tests.
import json
import server/scenarios { CommandResult, run_command, write_file }
import ./old_writer { OldWriter }

const shirts_job: Str = embed "../examples/shirts.json"
pub const simple_job: Str = embed "../examples/simple.json"
pub const simple_tickets: Str = embed "../examples/simple.tickets"  // The old printer wrote these.

pub fn with_tool(scene: fn()) {
  scenarios.run(
    main,
    autostart: false,
    files: [("simple", simple_job), ("shirts", shirts_job)],
    scene,
  )
}

pub fn refused(exit_code: u8, message: Str) -> CommandResult {
  CommandResult { exit_code, stderr: "tickets: {message}\n" }
}

// Neighboring layers from one roll share an entry, up to `most_per_entry` of them.
pub fn record_of(job: Job, most_per_entry: Size = 999) -> Text {
  var layers = List<Text>(), flaws = List<Text>()
  for spread in job.layers.chunks_by(layer => layer.roll) {
    roll = json.encode(job.rolls[spread[0].roll].id)
    for entry in spread.chunks(most_per_entry) {
      layers.push("\{\"roll\": {roll}, \"count\": {entry.size}}")
    }
  }

  for at, layer in job.layers {
    for flaw in layer.flaws {
      (along, across) = (json.encode(flaw.along), json.encode(flaw.across))
      flaws.push("\{\"layer\": {at + 1}, \"along\": {along}, \"across\": {across}}")
    }
  }

  """
    \{
      "cut": "{job.cut}", "style": "{job.style}", "bundle_size": {job.bundle_size},
      "rolls": {json.encode(job.rolls)}, "sizes": {json.encode(job.stacks)},
      "layers": [{layers.join(", ")}], "flaws": [{flaws.join(", ")}]
    }
    """
}

// Writes the job to the file "job", and runs a command that names that file.
pub fn run_on(job: Job, command: Str, input: Str = "") -> CommandResult {
  write_file("job", record_of(job))
  run_command(command, input: input)
}

// Returns the tickets from a command that succeeded.
pub fn tickets_in(done: CommandResult) -> List<Ticket> {
  if done.exit_code != 0 { panic("{done.stderr}") }
  OldWriter.parse(done.stdout)
}

pub fn as_file(tickets: [Ticket]) -> Text { tickets.map(each => each.printed()).join("") }
