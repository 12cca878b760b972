// A device that's kept for its parts.
import json { Json }
import ./device { Damage, Device }
import ./model { Model, PartId }
import ./route

// Something that the technician has found out about one part.
pub type Finding = passed | failed | destroyed | missing

// Some parts of a donor, and the steps that get them out.
pub data Removal {
  part: PartId,
  // The part, and all that was inside it when this was planned. A step may lift one of them clear,
  // and it still goes with the rest.
  takes: List<PartId>,
  steps: List<PartId>,
}

pub type Donor { pub readonly name: Text, pub readonly device: Device }

pub Donor is Json

pub fn Donor.new(name: Str, take model: Model) -> Donor { Donor { name, device: Device(model) } }

pub fn Donor.part_name(self, id: PartId) -> Str { @device.model.parts[id].name }

pub fn Donor.record(edit self, id: PartId, finding: Finding) {
  match finding {
    :passed => @device.mark_passed(id)
    :failed => @device.mark_failed(id)
    :destroyed => @device.mark_destroyed(id)
    :missing => @device.mark_gone(@device.contents(id))
  }
}

pub fn Donor.add_damage(edit self, take damage: Damage) { @device.add_damage(damage) }

// Plans a removal that leaves the useful parts that it takes whole, if there is one.
pub fn Donor.careful_removal(self, part: PartId) -> Removal? {
  takes = @device.contents(part)
  steps = try route.find(@device, part, takes.filter(id => @device.is_useful(id)))
  Removal { part, takes, steps }
}

// Plans a removal for a part that the technician chose, even if it can't come out whole.
pub fn Donor.removal(self, part: PartId) -> Removal? {
  if @careful_removal(part) is some(careful) { return careful }
  Removal { part, takes: @device.contents(part), steps: try route.find(@device, part, []) }
}

pub fn Donor.set_aside(edit self, steps: [PartId]) { @device.take_apart(steps) }

pub fn Donor.pull(edit self, removal: Removal) {
  @device.take_apart(removal.steps)
  @device.mark_gone(removal.takes)
}
