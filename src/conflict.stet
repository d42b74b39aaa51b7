// Why a plan can't be accepted.
import json { Json }

pub type Reason =
  | invalid_path   // The new path isn't one that a document can have.
  | inside_itself  // A folder would be moved inside itself.

// `path` is the document or folder as it's named now, and `to` is where the plan would put it.
pub data Conflict is Json { reason: Reason, path: Text, to: Text }
