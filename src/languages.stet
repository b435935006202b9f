// The robot languages that a job can be read as.

pub table Language | comment_mark: u8 {
  rapid            | '!'
  krl              | ';'
}
