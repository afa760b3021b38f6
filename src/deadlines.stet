// How long a party has to answer.

// Up to a week.
pub type AnswerMinutes = Int where 1 <= it <= 10_080
