// The command line: reads the arguments, runs one command and prints its answer.
import cli
import io
import settings
import system
import ./description
import ./device { Cause }
import ./donor { Finding }
import ./names
import ./refusal { Refusal, refusal }
import ./report
import ./shop { Shop }
import ./storage { change, load }

// The only way to write is io.update, which takes turns with other runs and saves all or nothing.
claim never uses files except [files.read, io.update]

// Remembers what's left in your donor devices, and picks which one to take each part from.
data Options {
  file: cli.File?,  // the shop's records (default: $DONORS_FILE, or else donors.json)
  command: Command,
}

Options is cli.Cli { file as "--file FILE", command as "COMMAND" }

type Command =
  | describe(file: cli.File)  // add a model from its description, or correct one
  | models  // list the models
  | add(donor: Name, model: Name)  // log a new donor
  | water(donor: Name, areas: List<Name>)  // log water damage, in some areas or all over
  | impact(donor: Name, areas: List<Name>)  // log impact damage, in some areas or all over
  | missing(donor: Name, parts: Names)  // log parts that aren't there, with all that's inside them
  | passed(donor: Name, parts: Names)  // log parts that passed a test
  | failed(donor: Name, parts: Names)  // log parts that failed a test
  | broke(donor: Name, parts: Names)  // log parts that are destroyed
  | steps(donor: Name, part: Name)  // show how to get a part out
  | open(donor: Name, part: Name)  // log those steps, and keep the part with its donor
  | pull(donor: Name, part: Name)  // log those steps, and take the part away
  | refit(donor: Name, parts: Names)  // log that parts that were set aside are back in their places
  | scrap(donor: Name)  // throw a donor away
  | list  // list the donors
  | show(donor: Name)  // show what's left in a donor
  | need(job: Name, model: Name, parts: Names)  // log parts that a repair is waiting for
  | plan  // promise each repair its parts, and show the steps
  | done(job: Name, parts: List<Name>)  // log that a job's steps were followed, and its parts taken
  | take_back(donor: Name, part: Name)  // log that a part came back unused
  | reject(donor: Name, part: Name)  // log that it came back bad, so that its job waits again
  | release(job: Name, parts: List<Name>)  // free a job's parts, so that the next plan picks again
  | cancel(job: Name, parts: List<Name>)  // stop waiting for some or all of a job's parts
  | jobs  // list the waiting repairs
  | history(name: Name?)  // list the parts that were handed over, or just a donor's or a job's
  | undo  // take back the last change

Command is cli.Cli { take_back as "return" }

type Names = List<Name> where it.size > 0

data Name { text: Text }

Name is Shown {
  fn text(self) -> Text { @text }
}

Name is FromText {
  misfit = "must be one printable word"
  fn read(text: Str) -> Name? { Name { text: try names.parse(text) } }
}

fn texts(typed: [Name]) -> List<Text> { typed.map(name => name.text) }

fn describe(records: Path, file: cli.File) -> Text {
  model = description.parse(io.read_text(file.path())) catch description.Mistake(mistake) {
    fail refusal("{file.text()}:{mistake.line_number}: {mistake.message}")
  }

  change(records, (edit shop) => {
    before = copy shop

    // allow(slow-guard): it looks at one model's parts, once.
    shop.describe(model)
    "Described {model.name}, with {model.parts.size.with_noun("part", "parts")}.\n"
      + report.now_gone(before, shop)
  })
}

fn add_damage(records: Path, donor_name: Name, cause: Cause, areas: [Name]) -> Text {
  change(records, (edit shop) => {
    shop.add_damage(donor_name.text, cause, texts(areas))
    report.damage(shop.donor(donor_name.text))
  })
}

fn record(records: Path, donor_name: Name, parts: [Name], finding: Finding) -> Text {
  change(records, (edit shop) => {
    shop.record(donor_name.text, texts(parts), finding)
    report.finding(donor_name.text, texts(parts), finding)
  })
}

fn steps(shop: Shop, donor_name: Str, part_name: Str) -> Text {
  report.steps(shop.donor(donor_name), shop.unpromised_removal(donor_name, part_name))
}

fn open(edit shop: Shop, donor_name: Str, part_name: Str) -> Text {
  removal = shop.removal(donor_name, part_name)
  logged = report.steps_to_set_aside(shop.donor(donor_name), removal)
  shop.set_aside(donor_name, part_name)
  "Logged as set aside in {donor_name}:\n{logged}"
}

fn pull(edit shop: Shop, donor_name: Str, part_name: Str) -> Text {
  logged = steps(shop, donor_name, part_name)
  shop.pull(donor_name, part_name)
  "Logged in {donor_name}:\n{logged}"
}

fn done(edit shop: Shop, job_name: Str, part_names: [Text]) -> Text {
  var logged = ""
  for need in shop.promised_needs(job_name, part_names) {
    logged.add(report.fulfilling(shop, need))
    shop.fulfill(need)
  }

  logged + report.waiting(shop, job_name)
}

fn take_back(edit shop: Shop, donor_name: Str, part_name: Str) -> Text {
  logged = report.coming_back(shop, donor_name, part_name)
  shop.take_back(donor_name, part_name)
  logged
}

fn reject(edit shop: Shop, donor_name: Str, part_name: Str) -> Text {
  var logged = report.coming_back(shop, donor_name, part_name)
  logged.add(report.finding(donor_name, [part_name], :failed))
  if shop.reject(donor_name, part_name) is some(job) { logged.add(report.waiting(shop, job)) }
  logged
}

// Returns what to print.
fn run(records: Path, command: Command) -> Text {
  // No other command uses the two exceptions to the rule that what's gone stays gone.
  claim if command is not :take_back(_, _) { Shop.take_back never called }
  claim if command is not :reject(_, _) { Shop.reject never called }

  match command {
    :describe(file) => describe(records, file)
    :models => report.models(load(records))
    :add(donor, model) => change(records, (edit shop) => {
      shop.add_donor(donor.text, model.text)
      "Added {donor}, a {model}.\n"
    })
    :water(donor, areas) => add_damage(records, donor, :water, areas)
    :impact(donor, areas) => add_damage(records, donor, :impact, areas)
    :missing(donor, parts) => record(records, donor, parts, :missing)
    :passed(donor, parts) => record(records, donor, parts, :passed)
    :failed(donor, parts) => record(records, donor, parts, :failed)
    :broke(donor, parts) => record(records, donor, parts, :destroyed)
    :steps(donor, part) => steps(load(records), donor.text, part.text)
    :open(donor, part) => change(records, (edit shop) => open(edit shop, donor.text, part.text))
    :pull(donor, part) => change(records, (edit shop) => pull(edit shop, donor.text, part.text))
    :refit(donor, parts) => change(records, (edit shop) => {
      shop.refit(donor.text, texts(parts))
      report.logged_as("refitted", donor.text, texts(parts))
    })
    :scrap(donor) => change(records, (edit shop) => {
      shop.scrap(donor.text)
      "Scrapped {donor}.\n"
    })
    :list => report.donors(load(records))
    :show(donor) => report.donor(load(records).donor(donor.text))
    :need(job, model, parts) => change(records, (edit shop) => {
      shop.add_needs(job.text, model.text, texts(parts))
      report.waiting(shop, job.text)
    })
    :plan => storage.plan(records)
    :done(job, parts) => change(records, (edit shop) => done(edit shop, job.text, texts(parts)))
    :take_back(donor, part) =>
      change(records, (edit shop) => take_back(edit shop, donor.text, part.text))
    :reject(donor, part) => change(records, (edit shop) => reject(edit shop, donor.text, part.text))
    :release(job, parts) => change(records, (edit shop) => {
      shop.release(job.text, texts(parts))
      report.waiting(shop, job.text)
    })
    :cancel(job, parts) => change(records, (edit shop) => {
      shop.cancel(job.text, texts(parts))
      report.waiting(shop, job.text)
    })
    :jobs => report.jobs(load(records))
    :history(name) => report.history(load(records), name?.text)
    :undo => storage.undo(records)
  }
}

fn complain(exit_code: u8, message: Str) -> u8 {
  io.report(exit_code, "donors: {system.unquoted_line(message)}")
}

fn main() -> u8 {
  options = cli.read<Options>("donors") catch e { return cli.report(e) }
  records = options.file?.path() else settings.path("DONORS_FILE") else "donors.json"
  answer = run(records, options.command) catch e {
    return match e {
      Refusal(refused) => complain(1, refused.reason)
      storage.Unreadable(file) => complain(2, "{records} can't be read as records: {file.reason}")
      io.Error(error) => complain(2, "{error}")
    }
  }

  io.with_stdout(print => print(answer)) catch e {
    return complain(3, "the command was carried out, but its output was lost: {e.text()}")
  }

  0
}
