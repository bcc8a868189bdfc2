// What the program says in answer to a key.

pub type Answer =
  // How many squares a tool would have painted, but for the stages that are done.
  | skipped(Size)
  // While this one shows, Esc drops the shape on any screen.
  | finish_the_shape
  | message(Text)

pub fn Answer.words(self) -> Text {
  match self {
    :skipped(count) =>
      "{count.with_noun("square", "squares")} can't change, because of the stages that are done."
    :finish_the_shape => "No guides were written. Finish the shape on Paint, or drop it with Esc."
    :message(text) => text
  }
}
