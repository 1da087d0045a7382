// Parses a line into a request. README.md lists the commands.
import ./rejection { Rejection }
import ./units { Material, Name }

pub type Request = query(Query) | command(Command)

pub type Query = | discs

pub type Command = | add_disc(disc: Name, material: Material)

pub fn parse(line: [u8]) -> Request {
  text = line.utf8() else fail Rejection.unknown
  match text.words().list()[..] {
    ["DISC", disc, material] => :command(:add_disc(parse_name(disc), parse_material(material)))
    ["DISCS"] => :query(:discs)
    [word, ..] if is_command(word) => fail Rejection.arguments
    else => fail Rejection.unknown
  }
}

fn is_command(word: Str) -> Bool { word is "DISC" | "DISCS" }

fn parse_name(word: Str) -> Name { Name.of(word) else fail Rejection.bad_name }

fn parse_material(word: Str) -> Material {
  Material.from_name(word) else fail Rejection.bad_material
}
