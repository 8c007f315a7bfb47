// What the tortoise says when he has nothing to tell.
import ./stretches { Form }

// `form` is how the time was asked for, or none if it was in several ways.
pub table of_bumps(form: Form?) -> Str {
  some(:before) => `"Not before that."`
  some(:after)  => `"Not after that."`
  else          => `"Not in that time."`
}
