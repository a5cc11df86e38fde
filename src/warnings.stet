// Warns of slips in names. A slip makes two events of one, which can hide a single failure.
import ./close_names { Name }
import ./definitions { Definition }
import ./names { name_key }

// Something that may be a mistake. The tree is still read as it was written.
pub data Warning { line: Int, message: Text }

pub fn warn_of_close_names(definitions: [Definition]) -> List<Warning> {
  names = definitions.map(definition => Name.of(name_key(definition.name)))
  var warnings = List<Warning>()
  for index, earliest in close_names.find(names) {
    (later, earlier) = (definitions[index], definitions[earliest else continue])
    other = "\"{earlier.name}\" on line {earlier.first_line}"
    message = "\"{later.name}\" is close to {other}, but is another event"
    warnings.push(Warning { line: later.first_line, message })
  }

  warnings
}
