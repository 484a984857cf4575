// The reasons for which a call is refused. Items are named by their positions.

pub type Problem =
  | score_not_finite(Int)
  | wrong_score_count(Int, Int)  // How many scores were needed, and how many were given.

pub Problem is Shown {
  fn text(self) -> Text {
    match self {
      :score_not_finite(item) => "item {item} has a score that isn't finite"
      :wrong_score_count(needed, given) => "{needed} items need a score each, but {given} have one"
    }
  }
}
