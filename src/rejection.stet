// Why a request was rejected. The client gets "ERR", the case's name and the explanation.
pub table Rejection | explanation: Str {
  unknown           | "there's no such command"
  arguments         | "the command has the wrong number of arguments"
  bad_name          | "a name is 1 to 64 letters, digits, dots, dashes and underscores"
  bad_material      | "the materials are wax, pmma, zirconia, titanium and cocr"
  bad_pocket        | "the pockets are 1 to 24"
  bad_life          | "a life is 1 to 1000000000 points"
  bad_wear          | "wear is 0 to 1000000000 points"
  bad_wait          | "a wait is 0 to 3600 seconds"
  bad_number        | "that isn't a whole number"
  bad_length        | "a length is 1 to 10000000 mm"
  bad_operation     | "an operation is rough:DISC:TYPE:MM or finish:DISC:TYPE:MM"
  too_many          | "a job may have 32 operations, and 10 finishing passes for each cutter type"
  no_disc           | "the rack has no such disc"
  no_job            | "there's no such job"
  done              | "that job is done"
  in_use            | "a job that isn't done needs that disc"
  occupied          | "that pocket has a cutter"
  empty             | "that pocket has no cutter"
  taken             | "that name is in use for something different"
  full              | "there's no room for another"
}
