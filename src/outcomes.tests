// The one notation in which the tests write an answer. Doors go by their identifiers, which in the
// registers of samples.tests are their streets and houses.
//
//   Dam 7                    That door is found.
//   choose Dam 7A, Dam 7B    These doors are offered.
//   street: Dam 7 / Hof 7    The street, town or number disagrees: `by_postcode` / `by_street`.
//   unknown_suffix: Dam 7    The reason that nothing is found, and the doors nearby.
//   no_number                The reason that it's unreadable.
import ./explain { explain }
import ./protocol { best_first }
import ./register { Register }
import ./resolve { Candidate, resolve }
import ./samples { sample_register }

fn ids(register: Register, candidates: [Candidate]) -> List<Text> {
  best_first(register, candidates).map(candidate => "{register.doors[candidate.position].id}")
}

// A list is in the reply's order, but isn't cut short.
pub fn outcome(text: Str, register: Register = sample_register()) -> Text {
  match resolve(register, text) {
    :found(position) => register.doors[position].id
    :choose(candidates) => "choose {ids(register, candidates).join(", ")}"
    :unreadable(reason) => reason.name
    :unmatched(readings) => match explain(register, readings) {
      :disagreement(told) => "{told.about.name}: {ids(register, told.by_postcode).join(", ")} / "
        + ids(register, told.by_street).join(", ")
      :not_found(reason, nearby) => "{reason.name}: {ids(register, nearby).join(", ")}"
    }
  }
}

// Returns the door that's found, or those that there's a choice of.
pub fn offered(text: Str, register: Register = sample_register()) -> List<Text> {
  match resolve(register, text) {
    :found(position) => [register.doors[position].id]
    :choose(candidates) => ids(register, candidates)
    :unmatched(_) | :unreadable(_) => []
  }
}

pub fn found(text: Str, register: Register = sample_register()) -> Text? {
  :found(position) = resolve(register, text) else return none
  register.doors[position].id
}
