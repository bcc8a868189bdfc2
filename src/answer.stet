// What the program says in answer to a key.
import ./design { Tally }
import ./progress { Change }

pub type Answer =
  | forbidden(Change)
  // How many squares a tool would have painted, but for the stages that are done.
  | skipped(Size)
  | covered_by_color(Tally)
  // While this one shows, Esc drops the shape on any screen.
  | finish_the_shape
  | message(Text)

const because = "because of the stages that are done."

pub fn Answer.words(self) -> Text {
  match self {
    :forbidden(:clear) => "The picture can't be cleared, {because}"
    :forbidden(:resize_block(_)) => "The block's size can't change, {because}"
    :forbidden(:flip_covering(_, _)) =>
      "That can't change, because both stages are done, and one ink covered the other."
    :skipped(count) => "{count.with_noun("square", "squares")} can't change, {because}"
    :covered_by_color(tally) => tally_words(tally)
    :finish_the_shape => "No guides were written. Finish the shape on Paint, or drop it with Esc."
    :message(text) => text
  }
}

fn tally_words(tally: Tally) -> Text {
  changed = "{tally.changed.with_noun("covering", "coverings")} changed."
  match (tally.changed, tally.kept) {
    (0, 0) => "The coverings already follow this ink's color."
    (_, 0) => changed
    (0, kept) => "{kept.with_noun("covering", "coverings")} can't change, {because}"
    (_, kept) => "{changed} {kept} can't change, {because}"
  }
}
