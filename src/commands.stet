// What each command does. Each is given the path of the records, and returns what to print.
import cli
import io
import printf
import ./description
import ./device { Cause }
import ./donor { Finding }
import ./refusal { refusal }
import ./report
import ./shop { Shop }
import ./storage { load }

// Saves what `apply` does to the shop, unless it fails. Returns its message, and a warning for each
// promise that has suffered.
fn change<E>(records: Path, apply: pure fn(edit Shop) -> Text fails E) -> Text {
  typed = printf.replace_control_chars(Env.args().map(argument => "{argument}").join(" "))
  storage.change(records, typed, (edit shop, before) => {
    message = apply(edit shop)
    message + report.bad_news(before, shop)
  })
}

pub fn describe(records: Path, file: cli.File) -> Text {
  model = description.parse(io.read_text(file.path())) catch description.Mistake(mistake) {
    fail refusal("{file.text()}:{mistake.line_number}: {mistake.message}")
  }

  change(records, (edit shop) => {
    before = copy shop

    // allow(slow-guard): it looks at one model's parts, once.
    shop.describe(model)
    "Described {model.name}, with {model.parts.size.with_noun("part", "parts")}.\n"
      + report.now_gone(before, shop)
  })
}

pub fn models(records: Path) -> Text { report.models(load(records)) }

pub fn add(records: Path, donor: Str, model: Str) -> Text {
  change(records, (edit shop) => {
    shop.add_donor(donor, model)
    "Added {donor}, a {model}.\n"
  })
}

// This is `water` and `impact`.
pub fn add_damage(records: Path, donor: Str, cause: Cause, areas: [Text]) -> Text {
  change(records, (edit shop) => {
    shop.add_damage(donor, cause, areas)
    report.damage(shop.donor(donor))
  })
}

// This is `missing`, `passed`, `failed` and `broke`.
pub fn record(records: Path, donor: Str, parts: [Text], finding: Finding) -> Text {
  change(records, (edit shop) => {
    shop.record(donor, parts, finding)
    report.finding(donor, parts, finding)
  })
}

pub fn steps(records: Path, donor: Str, part: Str) -> Text { steps_in(load(records), donor, part) }

fn steps_in(shop: Shop, donor: Str, part: Str) -> Text {
  report.steps(shop.donor(donor), shop.unpromised_removal(donor, part))
}

pub fn open(records: Path, donor: Str, part: Str) -> Text {
  change(records, (edit shop) => {
    removal = shop.removal(donor, part)
    logged = report.steps_to_set_aside(shop.donor(donor), removal)
    shop.set_aside(donor, part)
    "Logged as set aside in {donor}:\n{logged}"
  })
}

pub fn pull(records: Path, donor: Str, part: Str) -> Text {
  change(records, (edit shop) => {
    logged = steps_in(shop, donor, part)
    shop.pull(donor, part)
    "Logged in {donor}:\n{logged}"
  })
}

pub fn refit(records: Path, donor: Str, parts: [Text]) -> Text {
  change(records, (edit shop) => {
    shop.refit(donor, parts)
    report.logged_as("refitted", donor, parts)
  })
}

pub fn scrap(records: Path, donor: Str) -> Text {
  change(records, (edit shop) => {
    shop.scrap(donor)
    "Scrapped {donor}.\n"
  })
}

pub fn list(records: Path) -> Text { report.donors(load(records)) }

pub fn show(records: Path, donor: Str) -> Text { report.donor(load(records).donor(donor)) }

pub fn need(records: Path, job: Str, model: Str, parts: [Text]) -> Text {
  change(records, (edit shop) => {
    shop.add_needs(job, model, parts)
    report.waiting(shop, job)
  })
}

pub fn plan(records: Path) -> Text {
  change(records, (edit shop) => {
    shop.plan()
    shop.log_sheets()
    report.plan(shop)
  })
}

pub fn done(records: Path, job: Str, parts: [Text]) -> Text {
  change(records, (edit shop) => {
    var logged = ""
    for promised in shop.promised_needs(job, parts) {
      logged.add(report.fulfilling(shop, promised))
      shop.fulfill(promised)
    }

    logged + report.waiting(shop, job)
  })
}

// This is `return`.
pub fn take_back(records: Path, donor: Str, part: Str) -> Text {
  change(records, (edit shop) => {
    logged = report.coming_back(shop, donor, part)
    shop.take_back(donor, part)
    logged
  })
}

pub fn reject(records: Path, donor: Str, part: Str) -> Text {
  change(records, (edit shop) => {
    var logged = report.coming_back(shop, donor, part)
    logged.add(report.finding(donor, [part], :failed))
    if shop.reject(donor, part) is some(job) { logged.add(report.waiting(shop, job)) }
    logged
  })
}

pub fn release(records: Path, job: Str, parts: [Text]) -> Text {
  change(records, (edit shop) => {
    shop.release(job, parts)
    report.waiting(shop, job)
  })
}

pub fn cancel(records: Path, job: Str, parts: [Text]) -> Text {
  change(records, (edit shop) => {
    shop.cancel(job, parts)
    report.waiting(shop, job)
  })
}

pub fn jobs(records: Path) -> Text { report.jobs(load(records)) }

pub fn history(records: Path, name: Text?) -> Text { report.history(load(records), name) }

pub fn undo(records: Path) -> Text {
  storage.undo(records, (command, before, after) => {
    "Undid: {command}\n" + report.bad_news(before, after)
  })
}
