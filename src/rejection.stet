// Why a request was rejected. The client gets "ERR", the case's name and the explanation.
pub table Rejection | explanation: Str {
  unknown           | "there's no such command"
  arguments         | "the command has the wrong number of arguments"
  bad_name          | "a name is 1 to 64 letters, digits, dots, dashes and underscores"
  bad_material      | "the materials are wax, pmma, zirconia, titanium and cocr"
  taken             | "that name is in use for something different"
  full              | "there's no room for another"
}
