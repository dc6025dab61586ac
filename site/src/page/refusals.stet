// Tells a person why something wasn't packed, changed or cued.
import widgets/toasts
import ../rules/shell { Refusal }
import ../rules/show

pub fn explain(reason: Refusal) { toasts.show(words_for(reason)) }

pub fn explain_full_timeline() {
  toasts.show("The timeline holds at most {show.max_cues} shells.")
}

fn words_for(reason: Refusal) -> Text {
  match reason {
    :no_room => "There's no room there."
    :too_full => "A shell holds at most {shell.max_load.with_commas()} pieces."
    :too_deep => "Shells only nest {shell.max_depth} deep."
    :too_many_dividers => "A shell holds at most {shell.max_dividers} dividers."
  }
}
