// Tells a person why something wasn't packed or changed.
import widgets/toasts
import ../rules/shell { Refusal }

pub fn explain(reason: Refusal) { toasts.show(words_for(reason)) }

fn words_for(reason: Refusal) -> Text {
  match reason {
    :no_room => "There's no room there."
    :too_full => "A shell holds at most {shell.max_load.with_commas()} pieces."
    :too_deep => "Shells only nest {shell.max_depth} deep."
    :too_many_dividers => "A shell holds at most {shell.max_dividers} dividers."
  }
}
