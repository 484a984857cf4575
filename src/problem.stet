// The reasons for which a call is refused. Items are named by their positions.

pub type Problem =
  | score_not_finite(Int)
  | wrong_score_count(Int, Int)  // How many scores were needed, and how many were given.
  | bad_distance(Int, Int)
  | no_slicings
  | repeated_slicing(Int)
  // How many matches are required, and how many other slicings there are.
  | too_few_slicings(Int, Int)
  | bad_range(F64, F64)  // Its low end and its high end.
  | range_for_ranks
  | range_without_score

pub Problem is Shown {
  fn text(self) -> Text {
    match self {
      :score_not_finite(item) => "item {item} has a score that isn't finite"
      :wrong_score_count(needed, given) => "{needed} items need a score each, but {given} have one"
      :bad_distance(a, b) => "the distance between items {a} and {b} is negative or isn't a number"
      :no_slicings => "there has to be at least one slicing"
      :repeated_slicing(at) => "slicing {at} is the same as an earlier one"
      :too_few_slicings(required, others) => "required_matches is {required}, but a feature can have at most {others}, one in each other slicing"
      :bad_range(low, high) =>
        "a range needs finite ends with low below high, but it's {low} to {high}"
      :range_for_ranks => "ranked scores can't have a range"
      :range_without_score => "second_range is given, but there's only one score"
    }
  }
}
