// Runs commands, and reads what they print. A donor, job, model or part is known by the number in
// its name.
import server/scenarios { run_command }

// What some printed steps say to do. `takes` is in order, and is empty if nothing leaves the donor.
pub data Sheet { steps: List<Int>, target: Int, takes: List<Int> }

// Returns what a command prints, or none if it's refused.
pub fn attempt(command: Str) -> Text? {
  result = run_command(command)
  if result.exit_code == 1 { return none }
  expect (command, result.exit_code, result.stderr) == (command, 0, "")
  result.stdout
}

pub fn output(command: Str) -> Text { attempt(command) else panic("{command} was refused") }

// Runs a command that has to be carried out if it's valid, and refused if it isn't.
pub fn output_if(is_valid: Bool, command: Str) -> Text? {
  printed = attempt(command)
  expect (command, printed is not none) == (command, is_valid)
  printed
}

// Reads the 3 in "p3." or "d3".
pub fn number_in(word: Str) -> Int {
  word[1..].trim_chars(ascii_set(".,:")).to_int() else panic("{word} isn't a name")
}

// Returns the lines that begin with `prefix`, with one space between their columns.
pub fn rows(printed: Str, prefix: Str) -> List<Text> {
  printed.lines()
    .filter(line => line.starts_with(prefix))
    .map(line => line.words().list().join(" "))
}

// Returns the indented lines, without their numbers.
pub fn instructions(printed: Str) -> List<Text> {
  var lines = List<Text>()
  for line in printed.lines().filter(line => line.starts_with("  ")) {
    lines.push(line.strip_prefix("  {lines.size + 1}. ") else panic("{line} is out of order"))
  }

  lines
}

pub fn Sheet.read(printed: Str) -> Sheet {
  var sheet = Sheet { steps: [], target: -1, takes: [] }
  for line in instructions(printed) {
    parts = line.words().filter(word => word.starts_with("p")).map(word => number_in(word))
    sheet.target = parts[0]
    if line.starts_with("Take ") {
      sheet.takes = parts.sorted()
    } else {
      sheet.steps.push(parts[0])
    }
  }

  sheet
}
