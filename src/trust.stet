// How far a part can be trusted to work, as a score from 0 to 100. It ranks parts, and isn't a
// probability.
import ./device { Cause, Damage, Device }
import ./model { Model, PartId }

pub type Trust = Int where 0 <= it <= 100

// Water costs more than a blow, because corrosion goes on after the part has been tested.
table direct_loss(cause: Cause) -> Int {
  :water  => 35
  :impact => 25
}

table nearby_loss(cause: Cause) -> Int {
  :water  => 20
  :impact => 10
}

pub fn is_doubtful(trust: Trust) -> Bool { trust < 50 }

pub fn of(device: Device, id: PartId) -> Trust {
  // This ties the score that a user sees to `damage_never_helps`.
  claim result == given(device, device.damage, id, device.contents(id))

  given(device, device.damage, id, device.contents(id))
}

// Returns the trust in a part that's handed over with `contents`, wherever those are now.
pub fn with_contents(device: Device, id: PartId, contents: [PartId]) -> Trust {
  given(device, device.damage, id, contents)
}

// An assembly is exposed to whatever reached any of its contents.
fn given(device: Device, damage: [Damage], id: PartId, contents: [PartId]) -> Trust {
  water = loss(device.model, damage, :water, contents)
  impact = loss(device.model, damage, :impact, contents)
  before_damage(device, id) - water - impact
}

fn before_damage(device: Device, id: PartId) -> Int {
  if device.states[id].verdict == :passed { return 100 }

  // Any untested part of an assembly that failed may be the reason that it did.
  assemblies = device.model.parts[id].assemblies
  if assemblies.any(outer => device.states[outer].verdict == :failed) { 60 } else { 80 }
}

// Only the closest damage of each cause counts.
fn loss(model: Model, damage: [Damage], cause: Cause, ids: [PartId]) -> Int {
  if damage.any(each => each.cause == cause and ids.any(id => is_hit(model, id, each))) {
    direct_loss(cause)
  } else if damage.any(each => each.cause == cause and ids.any(id => is_near(model, id, each))) {
    nearby_loss(cause)
  } else {
    0
  }
}

fn is_hit(model: Model, id: PartId, damage: Damage) -> Bool {
  area = damage.area else return true
  model.parts[id].areas.has(area)
}

// A part whose area isn't described might be near anything.
fn is_near(model: Model, id: PartId, damage: Damage) -> Bool {
  damaged = damage.area else return true
  areas = model.parts[id].areas
  areas.is_empty() or areas.any(area => model.are_neighbors(area, damaged))
}

// Logging damage never raises the trust in any part.
pub proof fn damage_never_helps(device: Device, id: PartId, more: [Damage]) {
  require every known in device.damage { more.has(known) }
  claim if of(device, id) returns before
      and given(device, more, id, device.contents(id)) returns after {
    after <= before
  }
}
