// Checking the names of lines and junctions that a client sends.
import error
import ./grid { Name }

// Fails with 400 for the first name that repeats an earlier one.
pub fn check_unique(names: [Name], field: Str) {
  for i, name in names {
    if names[..i].has(name) {
      fail error.with_field(error.bad_request("has the name of an earlier one"), "{field}[{i}]")
    }
  }
}
