// Something wrong with what the teacher wrote, in words that she can act on.
pub data Mistake { message: Text }

pub fn mistake(message: Str) -> Mistake { Mistake { message } }
