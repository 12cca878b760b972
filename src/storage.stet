// Keeps the shop's records in one JSON file.
import io
import json { Json }
import printf
import ./refusal { refusal }
import ./report
import ./shop { Shop }

// Each change that can be undone keeps a whole copy of the shop.
const undo_depth = 5

// The shop as it was before `command` changed it.
data Snapshot { command: Text, shop: Shop }

data Records { shop: Shop, past: List<Snapshot> = [] }

Records is Json { is_saved = true }

// The file is damaged, or isn't one of ours. It's left as it is.
pub data Unreadable { reason: Text }

// `contents` is none if nothing has been saved yet.
fn decode(contents: [u8]?) -> Records {
  saved = contents else return Records { shop: Shop() }
  json.decode_saved<Records>(saved) catch e { fail Unreadable { reason: "{e}" } }
}

pub fn load(path: Path) -> Shop {
  saved = io.read(path) catch io.Error { reason: :missing, .. } { return Shop() }
  decode(saved).shop
}

// Saves what `apply` does to the shop, unless it fails. Returns its message, and a warning for each
// promise that has suffered.
pub fn change<E>(path: Path, apply: pure fn(edit Shop) -> Text fails E) -> Text {
  command = command_line()
  update(path, (edit records) => {
    before = copy records.shop
    message = apply(edit records.shop)
    records.allow_undo(command, before)
    message
  })
}

// Saves a plan and the sheets that it prints. If it only reprints them, there's nothing to undo.
pub fn plan(path: Path) -> Text {
  command = command_line()
  update(path, (edit records) => {
    before = copy records.shop
    records.shop.plan()
    records.allow_undo(command, before)
    records.shop.log_sheets()
    report.plan(records.shop)
  })
}

fn command_line() -> Text {
  printf.replace_control_chars(Env.args().map(argument => "{argument}").join(" "))
}

// Keeps the shop as it was `before` a command, if that has changed it.
fn Records.allow_undo(edit self, command: Str, take before: Shop) {
  if @shop == before { return }
  if @past.size >= undo_depth { _ = @past.remove(0) }
  @past.push(Snapshot { command, shop: before })
}

pub fn undo(path: Path) -> Text {
  update(path, (edit records) => {
    snapshot = records.past.pop() else fail refusal("there's nothing more to undo")
    undone = replace(edit records.shop, snapshot.shop)
    records.shop.keep_sheets(undone)
    "Undid: {snapshot.command}\n"
  })
}

// Other runs wait from the read to the save.
fn update<E>(path: Path, apply: pure fn(edit Records) -> Text fails E) -> Text {
  var message = ""
  io.update(path, contents => {
    var records = decode(contents)
    before = copy records.shop
    message = apply(edit records)
    message.add(report.bad_news(before, records.shop))
    json.encode(records).into_bytes()
  })

  message
}
