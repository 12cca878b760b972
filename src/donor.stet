// A device that's kept for its parts.
import json { Json }
import ./device { Damage, Device }
import ./model { Model, PartId }

// Something that the technician has found out about one part.
pub type Finding = passed | failed | destroyed | missing

pub type Donor { pub readonly name: Text, pub readonly device: Device }

pub Donor is Json

pub fn Donor.new(name: Str, take model: Model) -> Donor { Donor { name, device: Device(model) } }

pub fn Donor.part_name(self, id: PartId) -> Str { @device.model.parts[id].name }

pub fn Donor.record(edit self, id: PartId, finding: Finding) {
  match finding {
    :passed => @device.mark_passed(id)
    :failed => @device.mark_failed(id)
    :destroyed => @device.mark_destroyed(id)
    :missing => @device.mark_gone(@device.contents(id))
  }
}

pub fn Donor.add_damage(edit self, take damage: Damage) { @device.add_damage(damage) }
