// The desk, and all that follows from it.
import ./rules/review
import ./rules/sample

pub live desk = sample.sample_desk()
pub live reviews = review.reviews(@desk)
