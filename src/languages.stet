// The robot languages that a job can be read as. Their words are given in lower case.
import ./names { Name }

pub table Language | comment_mark: u8 | position_types: [Name] {
  rapid            | '!'              | ["robtarget", "jointtarget"]
  krl              | ';'              | ["pos", "e6pos", "axis", "e6axis", "frame"]
}

pub table Language.one_point_moves(self) -> [Name] {
  :rapid => [
    "movej", "movel", "moveabsj", "arcl", "arclstart", "arclend", "spotj", "spotl", "movejdo",
    "moveldo", "movejsync", "movelsync", "triggj", "triggl",
  ]
  :krl   => ["ptp", "lin", "sptp", "slin", "spl"]
}

pub table Language.two_point_moves(self) -> [Name] {
  :rapid => ["movec", "arcc", "arccend", "arccstart", "movecdo", "movecsync", "triggc"]
  :krl   => ["circ", "scirc"]
}
