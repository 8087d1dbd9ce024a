// The ways that a run can end.

pub table Exit | code: u8 {
  done         | 0
  refusals     | 1
  bad_input    | 2
  not_written  | 3
}

// What a run fails with if it can't go on, and the message for the user.
pub type Stop = bad_input(Text) | not_written(Text)

pub fn Stop.message(self) -> Str {
  match self {
    :bad_input(message) | :not_written(message) => message
  }
}

pub fn Stop.exit(self) -> Exit {
  match self {
    :bad_input(_) => :bad_input
    :not_written(_) => :not_written
  }
}
