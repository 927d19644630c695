// Why a line was refused.
import ./units { BatchId }

pub type Refusal =
  | unknown_command
  | usage(form: Text)
  | bad_number
  | bad_portions
  | bad_label
  | missing(BatchId)
  | full

// A word for programs to match on, a colon, and a sentence for the cook.
pub fn Refusal.message(self) -> Text {
  match self {
    :unknown_command => "unknown: that isn't a command. Type HELP"
    :usage(form) => "usage: {form}"
    :bad_number => "value: a batch is named by its number"
    :bad_portions => "value: a batch has from 1 to {units.max_portions} portions"
    :bad_label => "value: a name or a reason is up to {units.max_label_size} bytes of plain text"
    :missing(id) => "missing: there is no batch {Int(id)}"
    :full => "full: too many batches are on hand"
  }
}
