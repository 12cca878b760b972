// Keeps the shop's records in one JSON file.
import io
import json { Json }
import ./shop { Shop }

data Records { shop: Shop }

Records is Json { is_saved = true }

// The file is damaged, or isn't one of ours. It's left as it is.
pub data Unreadable { reason: Text }

// `contents` is none if nothing has been saved yet.
fn decode(contents: [u8]?) -> Records {
  saved = contents else return Records { shop: Shop {} }
  json.decode_saved<Records>(saved) catch e { fail Unreadable { reason: "{e}" } }
}

pub fn load(path: Path) -> Shop {
  saved = io.read(path) catch io.Error { reason: :missing, .. } { return Shop {} }
  decode(saved).shop
}

// Saves what `apply` does to the shop, unless it fails, and returns its message. Other runs wait.
pub fn change<E>(path: Path, apply: pure fn(edit Shop) -> Text fails E) -> Text {
  var message = ""
  io.update(path, contents => {
    var records = decode(contents)
    message = apply(edit records.shop)
    json.encode(records).into_bytes()
  })

  message
}
