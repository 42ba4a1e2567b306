# Prints a survey of 100,000 reaches, named r0 to r99999. Each setting is an argument, written as
# NAME=VALUE, and only the shape has to be given.
#
#   shape          chain_from_r0, chain_into_r0, tree_into_r0 or star_into_r0
#   conditions     the JSON of each reach's conditions, where one # may stand for the reach's number
#   conditions_in  the number of the one reach that has them, if they don't all
#   barrier        the JSON of each connection's barrier
#   barrier_at     the position of the one connection that has it, from 1, if they don't all
#   cutthroat_in   FIRST-LAST, the numbers of the reaches where native cutthroat live
#   redband        the JSON of the conditions of some native rainbows, which live in every reach

END {
  size = 100000

  print "{\"reaches\": ["
  for (i = 0; i < size; i++) print (i ? "," : "") reach(i)

  print "], \"connections\": ["
  for (i = 1; i < size; i++) print (i > 1 ? "," : "") connection(i)

  print "], \"populations\": ["
  if (redband) print_population("Redband", "rainbow", 0, size - 1, redband)
  if (redband && cutthroat_in) print ","
  if (split(cutthroat_in, ends, "-")) print_population("Natives", "cutthroat", ends[1], ends[2], "")
  print "]}"
}

function name(number) { return "\"r" number "\"" }

# A field that follows others in an object. It's left out if it has no value.
function field(key, value) { return value == "" ? "" : ", \"" key "\": " value }

function reach(number,    own, at) {
  if (conditions_in == "" || conditions_in == number) own = conditions

  # This avoids gsub, which takes half a minute in mawk when each replacement is different.
  at = index(own, "#")
  if (at) own = substr(own, 1, at - 1) number substr(own, at + 1)
  return "{\"name\": " name(number) field("conditions", own) "}"
}

# The connection that joins a reach to one with a lower number.
function connection(number,    from, to, own) {
  from = number
  if (shape == "chain_from_r0") { from = number - 1; to = number }
  else if (shape == "chain_into_r0") to = number - 1
  else if (shape == "tree_into_r0") to = int((number - 1) / 2)
  else if (shape == "star_into_r0") to = 0
  else { print "no shape is named " shape > "/dev/stderr"; exit 1 }

  if (barrier_at == "" || barrier_at == number) own = barrier
  return "{\"from\": " name(from) field("to", name(to)) field("barrier", own) "}"
}

function print_population(title, strain, first, last, own,    number) {
  printf "{\"name\": \"%s\", \"strain\": \"%s\"%s", title, strain, field("conditions", own)
  print ", \"reaches\": ["
  for (number = first + 0; number <= last + 0; number++) {
    print (number > first + 0 ? "," : "") name(number)
  }
  print "]}"
}
