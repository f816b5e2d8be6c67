// For other modules' tests. No build includes this.

// Reviews the fashions with no tick or release to call for it.
pub fn review_again(edit survey: Survey, valley: Valley) { survey.review_fashions(valley) }
