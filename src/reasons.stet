// Words why a part can't be had, for a refusal, a plan or a warning.
import ./donor { Donor, Obstacle }
import ./model { PartId }

pub fn explain(donor: Donor, part: PartId, obstacle: Obstacle) -> Text {
  reason = match obstacle {
    :gone => "is gone"
    :unsound(bad) => if bad == part {
      fault(donor, bad)
    } else {
      "has {donor.part_name(bad)} inside, which {fault(donor, bad)}"
    }
    :promised(need) => if donor.promises[need].takes.has(part) {
      "is promised to job {need.job}"
    } else {
      "has a part inside that's promised to job {need.job}"
    }
    :doomed_by(need) => "is destroyed by the steps for job {need.job}"
    :endangers(need) => "can't come out without destroying a part promised to job {need.job}"
    :fragile => "can't come out whole"
  }

  "{donor.name}'s {donor.part_name(part)} {reason}"
}

// Says what's wrong with a part that's here, but isn't sound.
pub fn fault(donor: Donor, id: PartId) -> Text {
  if donor.device.states[id].verdict == :failed { "failed a test" } else { "is destroyed" }
}
