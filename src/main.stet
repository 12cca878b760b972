// The command line: reads the arguments, runs one command and prints its answer.
import cli
import io
import settings
import system
import ./commands
import ./names
import ./refusal { Refusal }
import ./shop { Shop }
import ./storage

// The only way to write is io.update, which takes turns with other runs and saves all or nothing.
claim never uses files except [files.read, io.update]

// Remembers what's left in your donor devices, and picks which one to take each part from.
data Options {
  file: cli.File?,  // the shop's records (default: $DONORS_FILE, or else donors.json)
  command: Command,
}

Options is cli.Cli { file as "--file FILE", command as "COMMAND" }

type Command =
  | describe(file: cli.File)  // add a model from its description, or correct one
  | models  // list the models
  | add(donor: Name, model: Name)  // log a new donor
  | water(donor: Name, areas: List<Name>)  // log water damage, in some areas or all over
  | impact(donor: Name, areas: List<Name>)  // log impact damage, in some areas or all over
  | missing(donor: Name, parts: Names)  // log parts that aren't there, with all that's inside them
  | passed(donor: Name, parts: Names)  // log parts that passed a test
  | failed(donor: Name, parts: Names)  // log parts that failed a test
  | broke(donor: Name, parts: Names)  // log parts that are destroyed
  | steps(donor: Name, part: Name)  // show how to get a part out
  | open(donor: Name, part: Name)  // log those steps, and keep the part with its donor
  | pull(donor: Name, part: Name)  // log those steps, and take the part away
  | refit(donor: Name, parts: Names)  // log that parts that were set aside are back in their places
  | scrap(donor: Name)  // throw a donor away
  | list  // list the donors
  | show(donor: Name)  // show what's left in a donor
  | need(job: Name, model: Name, parts: Names)  // log parts that a repair is waiting for
  | plan  // promise each repair its parts, and show the steps
  | done(job: Name, parts: List<Name>)  // log that a job's steps were followed, and its parts taken
  | take_back(donor: Name, part: Name)  // log that a part came back unused
  | reject(donor: Name, part: Name)  // log that it came back bad, so that its job waits again
  | release(job: Name, parts: List<Name>)  // free a job's parts, so that the next plan picks again
  | cancel(job: Name, parts: List<Name>)  // stop waiting for some or all of a job's parts
  | jobs  // list the waiting repairs
  | history(name: Name?)  // list the parts that were handed over, or just a donor's or a job's
  | undo  // take back the last change

Command is cli.Cli { take_back as "return" }

type Names = List<Name> where it.size > 0

data Name { text: Text }

Name is Shown {
  fn text(self) -> Text { @text }
}

Name is FromText {
  misfit = "must be one printable word"
  fn read(text: Str) -> Name? { Name { text: try names.parse(text) } }
}

fn texts(typed: [Name]) -> List<Text> { typed.map(name => name.text) }

// Returns what to print.
fn run(records: Path, command: Command) -> Text {
  // No other command uses the two exceptions to the rule that what's gone stays gone.
  claim if command is not :take_back(_, _) { Shop.take_back never called }
  claim if command is not :reject(_, _) { Shop.reject never called }

  match command {
    :describe(file) => commands.describe(records, file)
    :models => commands.models(records)
    :add(donor, model) => commands.add(records, donor.text, model.text)
    :water(donor, areas) => commands.add_damage(records, donor.text, :water, texts(areas))
    :impact(donor, areas) => commands.add_damage(records, donor.text, :impact, texts(areas))
    :missing(donor, parts) => commands.record(records, donor.text, texts(parts), :missing)
    :passed(donor, parts) => commands.record(records, donor.text, texts(parts), :passed)
    :failed(donor, parts) => commands.record(records, donor.text, texts(parts), :failed)
    :broke(donor, parts) => commands.record(records, donor.text, texts(parts), :destroyed)
    :steps(donor, part) => commands.steps(records, donor.text, part.text)
    :open(donor, part) => commands.open(records, donor.text, part.text)
    :pull(donor, part) => commands.pull(records, donor.text, part.text)
    :refit(donor, parts) => commands.refit(records, donor.text, texts(parts))
    :scrap(donor) => commands.scrap(records, donor.text)
    :list => commands.list(records)
    :show(donor) => commands.show(records, donor.text)
    :need(job, model, parts) => commands.need(records, job.text, model.text, texts(parts))
    :plan => commands.plan(records)
    :done(job, parts) => commands.done(records, job.text, texts(parts))
    :take_back(donor, part) => commands.take_back(records, donor.text, part.text)
    :reject(donor, part) => commands.reject(records, donor.text, part.text)
    :release(job, parts) => commands.release(records, job.text, texts(parts))
    :cancel(job, parts) => commands.cancel(records, job.text, texts(parts))
    :jobs => commands.jobs(records)
    :history(name) => commands.history(records, name?.text)
    :undo => commands.undo(records)
  }
}

fn complain(exit_code: u8, message: Str) -> u8 {
  io.report(exit_code, "donors: {system.unquoted_line(message)}")
}

fn main() -> u8 {
  options = cli.read<Options>("donors") catch e { return cli.report(e) }
  records = options.file?.path() else settings.path("DONORS_FILE") else "donors.json"
  answer = run(records, options.command) catch e {
    return match e {
      Refusal(refused) => complain(1, refused.reason)
      storage.Unreadable(file) => complain(2, "{records} can't be read as records: {file.reason}")
      io.Error(error) => complain(2, "{error}")
    }
  }

  io.with_stdout(print => print(answer)) catch e {
    return complain(3, "the command was carried out, but its output was lost: {e.text()}")
  }

  0
}
