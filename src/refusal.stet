// Why a line was refused.
import ./batch { Status }
import ./food { Limit, Stage, Target }
import ./units { BatchId, Portions }
import ./wording

pub type Refusal =
  | unknown_command
  | not_text
  | usage(form: Text)
  | bad_number
  | bad_portions
  | bad_label
  | several_batches(verb: Text)
  | several_calls
  | bad_temperature
  | bad_stage
  | bad_page
  | bad_downtime
  | waiting
  | not_waiting
  | missing(BatchId)
  | full
  | out_of_memory
  | unusable(Status)
  | needs_recall(Status)
  | not_marked
  | not_serving
  | not_out
  | no_call_due
  | wrong_total(given: Int, held: Portions)
  | wrong_order(from: Stage, to: Stage)
  | cooled_too_often
  | needs_reading
  | off_target(Target)
  | repeated(BatchId)
  | different_stages(Stage, Stage)
  | would_spoil(Limit)
  | about(part: BatchId, refusal: Refusal)

// A word for programs to match on, a colon, and a sentence for the cook.
pub fn Refusal.message(self) -> Text {
  match self {
    :unknown_command => "unknown: that isn't a command. Type HELP"
    :not_text => "value: that line isn't UTF-8 text"
    :usage(form) => "usage: {form}"
    :bad_number => "value: a batch is named by its number"
    :bad_portions => "value: a batch has from 1 to {units.max_portions} portions"
    :bad_label => "value: a name or a reason is up to {units.max_label_size} bytes of plain text"
    :several_batches(verb) => "value: {verb} one batch at a time, and begin the reason with a word"
    :several_calls => "value: name one batch at a time, and begin the note with a word"
    :bad_temperature => "value: a temperature is from -40 to 110 Celsius, to one decimal place"
    :bad_stage => "value: the stages are {Stage.all.map(stage => "{stage.name}").join(", ")}"
    :bad_page => "value: there is no such page"
    :bad_downtime =>
      "value: a time is written as 45m, 9h or 9h05m, up to {units.max_downtime_hours}h"
    :waiting => "resume: type RESUME and how long ago the server stopped, as in RESUME 9h05m"
    :not_waiting => "order: the server isn't waiting for RESUME"
    :missing(id) => "missing: there is no batch {wording.number(id)}"
    :full => "full: too many batches are on hand"
    :out_of_memory => "full: the server has no memory left for new batches"
    :unusable(:marked(reason)) => "discard: it must be discarded, as {wording.reason(reason)}"
    :unusable(status) => "gone: it was {wording.status(status)}"
    :needs_recall(status) =>
      "gone: it was {wording.status(status)}. Type RECALL to stop its food, wherever it is now"
    :not_serving => "order: move it to serving before you release it"
    :not_out => "order: that batch isn't out at a shelter"
    :no_call_due => "order: that batch isn't waiting for a call"
    :wrong_total(given, held) => "portions: those add up to {given}, but the batch has {held}"
    :not_marked => "unmarked: mark it with DISCARD first"
    :wrong_order(from, to) => "order: {from.name} food can't move to {to.name}{next_stages(from)}"
    :cooled_too_often => "cooled: the rules don't allow this food to be cooled any more"
    :needs_reading => "check: take its temperature first"
    :off_target(target) => "temperature: it has to be {wording.target(target)} first"
    :repeated(id) => "value: {wording.number(id)} is named twice"
    :different_stages(a, b) => "mix: {a.name} food can't be mixed with {b.name} food"
    :would_spoil(limit) => "mix: the mixture would be past its {limit.title} at once"
    :about(part, refusal) => "{refusal.message()} ({wording.number(part)})"
  }
}

fn next_stages(from: Stage) -> Text {
  names = Stage.all.filter(to => food.may_follow(from, to)).map(to => "{to.name}")
  if names.is_empty() { "" } else { ", only to {names.join(" or ")}" }
}
