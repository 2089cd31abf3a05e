// What a caller may leave out of a lift or a plan.

// This isn't an optional, because a reader returns none for a mistake. If that fitted here, a
// mistyped limit would count as no limit. So nothing in the library makes one from an optional.
pub type Choice<T> = left_out | given(T)

pub fn Choice.if_given<T: Copy>(self) -> T? {
  if self is :given(value) { value } else { none }
}
