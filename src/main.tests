// Runs the real main against the fake town, for the tests in command_tests/, which has a file for
// each subject. Each test begins on Monday 2027-03-01 at 09:00 UTC. A shop is in Paris, an hour
// ahead of that, unless it's one of the London shops in shops.tests.
import server/scenarios { CommandResult, Peers, run_command }
import ./answer { Answer, Status }
import ./fakes { Shop, Town }

with scenarios
with Peers = Town {}

pub fn in_town(take shops: List<Shop>, scene: fn()) {
  Peers.shops = shops
  scenarios.run(main, autostart: false, settings: fakes.addresses().map(line => line[..]), scene)
}

pub fn ask(options: Str = "", service: Str = "prescriptions") -> CommandResult {
  run_command("--lat 0 --lon 0 --service \"{service}\" {options}")
}

pub const at_lunch = "--at 2027-03-05T13:52:00Z"
pub const at_night = "--at 2027-03-05T22:00:00Z"

// Also returns how long the command took.
pub fn timed(command: fn() -> CommandResult) -> (CommandResult, Duration) {
  started = Clock.now()
  run = command()
  (run, Clock.now() - started)
}

// ## Reading what --json prints

pub fn answer_in(run: CommandResult) -> Answer { json.decode<Answer>(run.stdout) }
pub fn ids_in(run: CommandResult) -> List<Text> { answer_in(run).suggestions.map(each => each.id) }

pub fn statuses_in(run: CommandResult) -> List<(Text, Status)> {
  answer_in(run).suggestions.map(each => (each.id, each.status))
}

// Returns the ids in an answer that leaves no doubt.
pub fn confirmed_in(run: CommandResult) -> List<Text> {
  reply = answer_in(run)
  expect run.exit_code == 0 and reply.warnings.is_empty() and run.stderr.is_empty()
  expect reply.suggestions.all(each => each.status == :confirmed)
  ids_in(run)
}

pub fn day_and_time(moment: Moment?) -> Text {
  moment.map(at => Text(time.format(at)[8..16])) else "never"
}

// Gives each later choice's id, departure, arrival and closing time.
pub fn later_in(run: CommandResult) -> List<Text> {
  choices = answer_in(run).later else panic("there's no `later`")
  choices.map(choice => {
    details = choice.details.value
    times: List<Moment?> = [choice.leaves_at, details.arrives_at, details.closes_at]
    "{details.id} {times.map(day_and_time).join(" ")}"
  })
}
