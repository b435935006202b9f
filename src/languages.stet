// The robot languages that a job can be read as.

pub table Language | comment_mark: u8 {
  rapid            | '!'
  krl              | ';'
}

// Words are given in lower case.
pub inline fn Language.is_position_type(self, word: [u8]) -> Bool {
  match self {
    :rapid => word is "robtarget" | "jointtarget"
    :krl => word is "pos" | "e6pos" | "axis" | "e6axis" | "frame"
  }
}
