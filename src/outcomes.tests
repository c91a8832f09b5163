// The one notation in which the tests write an answer. Doors go by their identifiers, which in the
// registers of samples.tests are their streets and houses.
//
//   Dam 7                    That door is found.
//   choose Dam 7A, Dam 7B    These doors are offered.
//   street: Dam 7 / Hof 7    The street, town or number disagrees: `by_postcode` / `by_street`.
//   unknown_suffix: Dam 7    The reason that nothing is found, and the doors nearby.
//   no_number                The reason that it's unreadable.
import json
import ./explain { explain }
import ./protocol { best_first, reply_to }
import ./register { Register }
import ./resolve { resolve }
import ./samples { sample_register }
import ./search { Candidate }

// A test that says nothing about the order of a list, as a model doesn't, has it `:by_id`.
pub type Order = as_in_reply | by_id

// Writes a model's list of doors.
pub fn listed(ids: [Text]) -> Text { ids.sorted().join(", ") }

fn ids_of(register: Register, candidates: [Candidate]) -> List<Text> {
  best_first(register, candidates).map(candidate => "{register.doors[candidate.position].id}")
}

fn written(register: Register, candidates: [Candidate], order: Order) -> Text {
  match order {
    :as_in_reply => ids_of(register, candidates).join(", ")
    :by_id => listed(ids_of(register, candidates))
  }
}

// No list is cut short here, as a reply's would be.
pub fn outcome(
  text: Str,
  register: Register = sample_register(),
  order: Order = :as_in_reply,
) -> Text {
  match resolve(register, text) {
    :found(position) => register.doors[position].id
    :choose(candidates) => "choose {written(register, candidates, order)}"
    :unreadable(reason) => reason.name
    :unmatched(readings) => match explain(register, readings) {
      :disagreement(told) => "{told.about.name}: {written(register, told.by_postcode, order)} / "
        + written(register, told.by_street, order)
      :not_found(reason, nearby) => "{reason.name}: {written(register, nearby, order)}"
    }
  }
}

// Returns the door that's found, or those that there's a choice of.
pub fn offered(text: Str, register: Register = sample_register()) -> List<Text> {
  match resolve(register, text) {
    :found(position) => [register.doors[position].id]
    :choose(candidates) => ids_of(register, candidates)
    :unmatched(_) | :unreadable(_) => []
  }
}

pub fn found(text: Str, register: Register = sample_register()) -> Text? {
  :found(position) = resolve(register, text) else return none
  register.doors[position].id
}

// Returns the reply itself, for a test that needs more of it than the notation has.
pub fn ask(text: Str, register: Register) -> Text {
  reply_to(register, json.object().text("address", text).finish(), :private)
    else panic("a request gets a reply")
}
