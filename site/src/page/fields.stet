import ./studio

// A field for some of the show's text. It saves at each key, since a field that's removed gets no
// last event, and all the typing of one visit is undone at once. With `needs_text`, a blank field
// stands for the text that it began with.
pub view SavedField(saved: Str, needs_text: Bool = false, on.save: Text, ...input) {
  var typed: Text? = none
  var began_with = ""

  fn take_in(text: Str) {
    if @typed is none {
      @began_with = saved
      studio.begin_step()
    }

    @typed = text
    on.save(if needs_text and text.is_blank() { @began_with } else { text.trim() })
  }

  <input
    value={@typed else saved}
    on.input={take_in(value)}
    on.change={@typed = none}
    on.blur={@typed = none}
    ...
  />
}
