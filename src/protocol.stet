// Parses a line into a request. README.md lists the commands.
import ./rejection { Rejection }
import ./units { CutterId, Material, Name, Pocket, Wear }

pub type Request = query(Query) | command(Command)

pub type Query = discs | cutters | scrap(after: CutterId)

pub type Command =
  | add_disc(disc: Name, material: Material)
  | load(pocket: Pocket, kind: Name, life: Wear)
  | remove(pocket: Pocket)

pub fn parse(line: [u8]) -> Request {
  text = line.utf8() else fail Rejection.unknown
  match text.words().list()[..] {
    ["DISC", disc, material] => :command(:add_disc(parse_name(disc), parse_material(material)))
    ["DISCS"] => :query(:discs)
    ["LOAD", pocket, kind, life] =>
      :command(:load(parse_pocket(pocket), parse_name(kind), parse_life(life)))
    ["REMOVE", pocket] => :command(:remove(parse_pocket(pocket)))
    ["CUTTERS"] => :query(:cutters)
    ["SCRAP"] => :query(:scrap(CutterId(0)))
    ["SCRAP", after] => :query(:scrap(CutterId(parse_number(after))))
    [word, ..] if is_command(word) => fail Rejection.arguments
    else => fail Rejection.unknown
  }
}

fn is_command(word: Str) -> Bool {
  word is "DISC" | "DISCS" | "LOAD" | "REMOVE" | "CUTTERS" | "SCRAP"
}

fn parse_name(word: Str) -> Name { Name.of(word) else fail Rejection.bad_name }

fn parse_material(word: Str) -> Material {
  Material.from_name(word) else fail Rejection.bad_material
}

fn parse_number(word: Str) -> Int { word.parse_digits(10) else fail Rejection.bad_number }

fn parse_pocket(word: Str) -> Pocket {
  number = word.parse_digits(10) else fail Rejection.bad_pocket
  Pocket.of(number) else fail Rejection.bad_pocket
}

fn parse_life(word: Str) -> Wear {
  number = word.parse_digits(10) else fail Rejection.bad_life
  Wear.of(number) else fail Rejection.bad_life
}
