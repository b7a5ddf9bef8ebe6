// What the programs in test/ and bench/ share, to read their sizes and check their results.

pub data WrongResult { what: Text }

data BadSize { what: Text }

BadSize is Shown {
  fn text(self) -> Text { "{@what} has to be a positive integer" }
}

pub fn check(is_right: Bool, what: Str) {
  if not is_right { fail WrongResult { what } }
}

// Returns the program's one argument, which is a million by default. `what` says what it counts.
pub fn size_argument(what: Str) -> Size {
  size = match Env.args() {
    [] => 1_000_000
    [argument] => argument.to_int() else fail BadSize { what }
    else => fail BadSize { what }
  }

  if size < 1 { fail BadSize { what } }
  size
}
