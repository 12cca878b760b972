// Keeps the shop's records in one JSON file, along with what `undo` needs.
import io
import json { Json }
import ./refusal { refusal }
import ./shop { Shop }

// Each change that can be undone keeps a whole copy of the shop.
const undo_depth = 5

// The shop as it was before `command` changed it.
data Snapshot { command: Text, shop: Shop }

data Records { shop: Shop, past: List<Snapshot> = [] }

Records is Json { is_saved = true }

// The file is damaged, or isn't one of ours. It's left as it is.
pub data Unreadable { reason: Text }

// `contents` is none if nothing has been saved yet.
fn decode(contents: [u8]?) -> Records {
  saved = contents else return Records { shop: Shop() }
  json.decode_saved<Records>(saved) catch e { fail Unreadable { reason: "{e}" } }
}

pub fn load(path: Path) -> Shop {
  saved = io.read(path) catch io.Error { reason: :missing, .. } { return Shop() }
  decode(saved).shop
}

// Saves what `apply` does to the shop, unless it fails, and returns its answer. It's also given the
// shop as it was. If `command` only reprints sheets, there's nothing to undo.
pub fn change<E>(
  path: Path,
  command: Str,
  apply: pure fn(edit Shop, Shop) -> Text fails E,
) -> Text {
  update(path, (edit records) => {
    before = copy records.shop
    answer = apply(edit records.shop, before)
    if not records.shop.is_same_but_for_reprints(before) { records.allow_undo(command, before) }
    answer
  })
}

fn Records.allow_undo(edit self, command: Str, take before: Shop) {
  if @past.size >= undo_depth { _ = @past.remove(0) }
  @past.push(Snapshot { command, shop: before })
}

// Takes back the last change. `answer` is given its command, and the shop before and after the
// undo.
pub fn undo(path: Path, answer: pure fn(Str, Shop, Shop) -> Text) -> Text {
  update(path, (edit records) => {
    snapshot = records.past.pop() else fail refusal("there's nothing more to undo")
    undone = replace(edit records.shop, snapshot.shop)
    records.shop.keep_sheets(undone)
    answer(snapshot.command, undone, records.shop)
  })
}

// Other runs wait from the read to the save.
fn update<E>(path: Path, apply: pure fn(edit Records) -> Text fails E) -> Text {
  var answer = ""
  io.update(path, contents => {
    var records = decode(contents)
    answer = apply(edit records)
    json.encode(records).into_bytes()
  })

  answer
}
