// Why a plan can't be accepted.
import json { Json }
import ./doc_path { Clash }

pub type Reason =
  | invalid_path   // The new path isn't one that a document can have.
  | inside_itself  // A folder would be moved inside itself.
  | same_path
  | letter_case
  | file_and_folder
  | links_would_change  // Afterward the document wouldn't be read as having the same links.
  | too_large           // Its longer links, or its page, would take it or the tree over a limit.

pub table reason_for(clash: Clash) -> Reason {
  :same_path       => :same_path
  :letter_case     => :letter_case
  :file_and_folder => :file_and_folder
}

// `path` is the document or folder as it's named now, and `to` is where the plan would put it. In a
// collision, `other` is the present path of the document that it would collide with.
pub data Conflict is Json { reason: Reason, path: Text, to: Text, other: Text? = none }
