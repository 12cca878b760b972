// The command line: reads the arguments, runs one command and prints its answer.
import cli
import io
import settings
import system
import ./description
import ./refusal { Refusal, refusal }
import ./report
import ./storage

// Remembers what's left in your donor devices, and picks which one to take each part from.
data Options {
  file: cli.File?,  // the shop's records (default: $DONORS_FILE, or else donors.json)
  command: Command,
}

Options is cli.Cli { file as "--file FILE", command as "COMMAND" }

type Command =
  | describe(file: cli.File)  // add a model from its description
  | models                    // list the models

fn describe(records: Path, file: cli.File) -> Text {
  model = description.parse(io.read_text(file.path())) catch description.Mistake(mistake) {
    fail refusal("{file.text()}:{mistake.line_number}: {mistake.message}")
  }

  storage.change(records, (edit shop) => {
    shop.add_model(model)
    "Described {model.name}, with {model.parts.size.with_noun("part", "parts")}.\n"
  })
}

// Returns what to print.
fn run(records: Path, command: Command) -> Text {
  match command {
    :describe(file) => describe(records, file)
    :models => report.models(storage.load(records))
  }
}

fn complain(exit_code: u8, message: Str) -> u8 {
  io.report(exit_code, "donors: {system.unquoted_line(message)}")
}

fn main() -> u8 {
  options = cli.read<Options>("donors") catch e { return cli.report(e) }
  records = options.file?.path() else settings.path("DONORS_FILE") else "donors.json"
  answer = run(records, options.command) catch e {
    return match e {
      Refusal(refused) => complain(1, refused.reason)
      storage.Unreadable(file) => complain(2, "{records} can't be read as records: {file.reason}")
      io.Error(error) => complain(2, "{error}")
    }
  }

  io.with_stdout(print => print(answer)) catch e {
    return complain(3, "the command was carried out, but its output was lost: {e.text()}")
  }

  0
}
