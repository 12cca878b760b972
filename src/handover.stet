// The record of the parts that have left a donor. Each "Take" that's logged is one handover.
import ./model { PartId }

pub type Status = out | returned | rejected

// The job that a handover was for. It may have closed since, and has to have a model to reopen.
pub data Repair { job: Text, model: Text }

// One part that was handed over. It names the part, since a correction may change its position.
pub data Row {
  // The rows of one handover share this number, and a later one in the shop has a higher number.
  handover: Int,
  donor: Text,
  part: Text,
  // This is none for a pull.
  repair: Repair?,
  // The part that the job was waiting for and got this one as, by its name in the job's model.
  served: Text?,
  // Whether it left fitted to its assembly, and not set aside.
  was_fitted: Bool,
  status: Status = :out,
}

// What the shop knows about a handover, and the donor doesn't.
pub data Handover { number: Int, repair: Repair? = none, served: Map<PartId, Text> = Map() }
