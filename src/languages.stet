// The robot languages that a job can be read as.

pub table Language | comment_mark: u8 {
  rapid            | '!'
  krl              | ';'
}

// Words are given in lower case.
pub inline fn Language.is_position_type(self, word: [u8]) -> Bool {
  match self {
    :rapid => word is "robtarget" | "jointtarget"
    :krl => word is "pos" | "e6pos" | "axis" | "e6axis" | "frame"
  }
}

// How many points a move has, or 0 if the word isn't one of the language's moves.
pub inline fn Language.point_count(self, word: [u8]) -> u8 {
  match self {
    :rapid => match word {
      "movej" | "movel" | "moveabsj" | "arcl" | "arclstart" | "arclend" | "spotl" => 1
      "movec" | "arcc" | "arccend" => 2
      else => 0
    }
    :krl => match word {
      "ptp" | "lin" | "sptp" | "slin" | "spl" => 1
      "circ" | "scirc" => 2
      else => 0
    }
  }
}
