// Small models, devices and donors for other tests. Each is made from a description's parts, with
// semicolons for line breaks.
import ./description
import ./device { Device }
import ./donor { Donor }
import ./model { Model, PartId }

pub fn description_of(parts: Str) -> Text { "model m;{parts}".replace(";", "\n") }

fn model_of(parts: Str) -> Model { description.parse(description_of(parts)) }

pub fn device_of(parts: Str) -> Device { Device(model_of(parts)) }

pub fn donor_of(name: Str, parts: Str) -> Donor { Donor(name, model_of(parts)) }

// The benches of bench.tests number their parts with Ints.
pub fn ints(ids: [PartId]) -> List<Int> { ids.map(id => Int(id)) }
