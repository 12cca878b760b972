// The command line: reads the arguments, runs one command and prints its answer.
import cli
import io
import settings
import system
import ./description
import ./device { Cause }
import ./donor { Finding }
import ./names
import ./refusal { Refusal, refusal }
import ./report
import ./storage

// Remembers what's left in your donor devices, and picks which one to take each part from.
data Options {
  file: cli.File?,  // the shop's records (default: $DONORS_FILE, or else donors.json)
  command: Command,
}

Options is cli.Cli { file as "--file FILE", command as "COMMAND" }

type Command =
  | describe(file: cli.File)  // add a model from its description
  | models  // list the models
  | add(donor: Name, model: Name)  // log a new donor
  | water(donor: Name, areas: List<Name>)  // log water damage, in some areas or all over
  | impact(donor: Name, areas: List<Name>)  // log impact damage, in some areas or all over
  | missing(donor: Name, parts: Names)  // log parts that aren't there, with all that's inside them
  | passed(donor: Name, parts: Names)  // log parts that passed a test
  | failed(donor: Name, parts: Names)  // log parts that failed a test
  | broke(donor: Name, parts: Names)  // log parts that are destroyed
  | scrap(donor: Name)  // throw a donor away
  | list  // list the donors
  | show(donor: Name)  // show what's left in a donor

type Names = List<Name> where it.size > 0

data Name { text: Text }

Name is Shown {
  fn text(self) -> Text { @text }
}

Name is FromText {
  misfit = "must be one printable word"
  fn read(text: Str) -> Name? { Name { text: try names.parse(text) } }
}

fn texts(typed: [Name]) -> List<Text> { typed.map(name => name.text) }

fn describe(records: Path, file: cli.File) -> Text {
  model = description.parse(io.read_text(file.path())) catch description.Mistake(mistake) {
    fail refusal("{file.text()}:{mistake.line_number}: {mistake.message}")
  }

  storage.change(records, (edit shop) => {
    shop.add_model(model)
    "Described {model.name}, with {model.parts.size.with_noun("part", "parts")}.\n"
  })
}

fn add_damage(records: Path, donor_name: Name, cause: Cause, areas: [Name]) -> Text {
  storage.change(records, (edit shop) => {
    shop.add_damage(donor_name.text, cause, texts(areas))
    report.damage(shop.donor(donor_name.text))
  })
}

fn record(records: Path, donor_name: Name, parts: [Name], finding: Finding) -> Text {
  storage.change(records, (edit shop) => {
    shop.record(donor_name.text, texts(parts), finding)
    "Logged as {finding.name} in {donor_name}: {texts(parts).join(", ")}.\n"
  })
}

// Returns what to print.
fn run(records: Path, command: Command) -> Text {
  match command {
    :describe(file) => describe(records, file)
    :models => report.models(storage.load(records))
    :add(donor, model) => storage.change(records, (edit shop) => {
      shop.add_donor(donor.text, model.text)
      "Added {donor}, a {model}.\n"
    })
    :water(donor, areas) => add_damage(records, donor, :water, areas)
    :impact(donor, areas) => add_damage(records, donor, :impact, areas)
    :missing(donor, parts) => record(records, donor, parts, :missing)
    :passed(donor, parts) => record(records, donor, parts, :passed)
    :failed(donor, parts) => record(records, donor, parts, :failed)
    :broke(donor, parts) => record(records, donor, parts, :destroyed)
    :scrap(donor) => storage.change(records, (edit shop) => {
      shop.scrap(donor.text)
      "Scrapped {donor}.\n"
    })
    :list => report.donors(storage.load(records))
    :show(donor) => report.donor(storage.load(records).donor(donor.text))
  }
}

fn complain(exit_code: u8, message: Str) -> u8 {
  io.report(exit_code, "donors: {system.unquoted_line(message)}")
}

fn main() -> u8 {
  options = cli.read<Options>("donors") catch e { return cli.report(e) }
  records = options.file?.path() else settings.path("DONORS_FILE") else "donors.json"
  answer = run(records, options.command) catch e {
    return match e {
      Refusal(refused) => complain(1, refused.reason)
      storage.Unreadable(file) => complain(2, "{records} can't be read as records: {file.reason}")
      io.Error(error) => complain(2, "{error}")
    }
  }

  io.with_stdout(print => print(answer)) catch e {
    return complain(3, "the command was carried out, but its output was lost: {e.text()}")
  }

  0
}
