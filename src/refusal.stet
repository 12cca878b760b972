// A command that can't be carried out, with the reason in the technician's words. It changes
// nothing.
pub data Refusal { reason: Text }

pub fn refusal(reason: Str) -> Refusal { Refusal { reason } }
