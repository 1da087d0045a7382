// Parses a line into a request. README.md lists the commands.
import ./jobs { Pass }
import ./rejection { Rejection }
import ./units { CutterId, Length, Life, Material, Name, Pocket, Wear }

const max_wait_seconds = 3_600

pub type Request = query(Query) | command(Command) | wait(timeout: Duration) | plan

pub type Query = report | discs | jobs | cutters | scrap(after: CutterId) | log(after: Int)

pub type Command =
  | add_disc(disc: Name, material: Material)
  | eject(disc: Name)
  | renew(disc: Name)
  | submit(job: Name, orders: List<Order>)
  | drop(job: Name)
  | rush(job: Name)
  | unrush(job: Name)
  | load(pocket: Pocket, kind: Name, life: Wear)
  | remove(pocket: Pocket)
  | weaken(pocket: Pocket, after: Life)
  | start
  | stop

// An operation as a client writes it, before its disc has been looked up.
pub data Order { pass: Pass, disc: Name, kind: Name, length: Length }

pub fn parse(line: [u8]) -> Request {
  text = line.utf8() else fail Rejection.unknown
  words = text.words().list()
  match words[..] {
    ["DISC", disc, material] => :command(:add_disc(parse_name(disc), parse_material(material)))
    ["DISCS"] => :query(:discs)
    ["EJECT", disc] => :command(:eject(parse_name(disc)))
    ["RENEW", disc] => :command(:renew(parse_name(disc)))
    ["JOB", job, _, ..] => :command(:submit(parse_name(job), words[2..].map(parse_order)))
    ["DROP", job] => :command(:drop(parse_name(job)))
    ["RUSH", job] => :command(:rush(parse_name(job)))
    ["UNRUSH", job] => :command(:unrush(parse_name(job)))
    ["JOBS"] => :query(:jobs)
    ["LOAD", pocket, kind, life] =>
      :command(:load(parse_pocket(pocket), parse_name(kind), parse_life(life)))
    ["REMOVE", pocket] => :command(:remove(parse_pocket(pocket)))
    ["BREAK", pocket, after] => :command(:weaken(parse_pocket(pocket), parse_wear(after)))
    ["CUTTERS"] => :query(:cutters)
    ["SCRAP"] => :query(:scrap(CutterId(0)))
    ["SCRAP", after] => :query(:scrap(CutterId(parse_number(after))))
    ["START"] => :command(:start)
    ["STOP"] => :command(:stop)
    ["WAIT", seconds] => :wait(parse_timeout(seconds))
    ["PLAN"] => :plan
    ["REPORT"] => :query(:report)
    ["LOG"] => :query(:log(0))
    ["LOG", after] => :query(:log(parse_number(after)))
    [word, ..] if is_command(word) => fail Rejection.arguments
    else => fail Rejection.unknown
  }
}

fn is_command(word: Str) -> Bool {
  word is "DISC" | "DISCS" | "EJECT" | "JOB" | "DROP" | "JOBS" | "LOAD" | "REMOVE" | "CUTTERS"
    | "SCRAP" | "BREAK" | "START" | "STOP" | "WAIT" | "REPORT" | "LOG" | "RUSH" | "UNRUSH" | "PLAN"
    | "RENEW"
}

fn parse_order(word: Str) -> Order {
  [pass, disc, kind, length] = word.split(':').list()[..] else fail Rejection.bad_operation
  Order {
    pass: Pass.from_name(pass) else fail Rejection.bad_operation,
    disc: parse_name(disc),
    kind: parse_name(kind),
    length: parse_length(length),
  }
}

fn parse_name(word: Str) -> Name { Name.of(word) else fail Rejection.bad_name }

fn parse_material(word: Str) -> Material {
  Material.from_name(word) else fail Rejection.bad_material
}

fn parse_number(word: Str) -> Int { word.parse_digits(10) else fail Rejection.bad_number }

fn parse_pocket(word: Str) -> Pocket {
  number = word.parse_digits(10) else fail Rejection.bad_pocket
  Pocket.of(number) else fail Rejection.bad_pocket
}

fn parse_life(word: Str) -> Wear {
  number = word.parse_digits(10) else fail Rejection.bad_life
  Wear.of(number) else fail Rejection.bad_life
}

fn parse_wear(word: Str) -> Life {
  number = word.parse_digits(10) else fail Rejection.bad_wear
  Life.of(number) else fail Rejection.bad_wear
}

fn parse_length(word: Str) -> Length {
  number = word.parse_digits(10) else fail Rejection.bad_length
  Length.of(number) else fail Rejection.bad_length
}

fn parse_timeout(word: Str) -> Duration {
  seconds = word.parse_digits(10) else fail Rejection.bad_wait
  if seconds > max_wait_seconds { fail Rejection.bad_wait }
  Duration.from_seconds(seconds)
}
