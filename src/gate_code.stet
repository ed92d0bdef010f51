// Codes which places are gates, given how many are.
//
// Each place in turn is a gate with a chance of the gates that are left, out of the places that are
// left. Those chances multiply to one over the number of ways to choose the gates, wherever they
// are. Once no gates are left, or only gates, the rest is known and costs nothing.
import ./coder { Choice, Decoder, Encoder }
import ./garden { max_places }

pub spec fn count_of(gates: [Bool]) -> Int { gates.count(is_gate => is_gate) }

// The places that could go either way, with whether each is a gate and the chance that it had.
pub spec fn choices_in(gates: [Bool]) -> [Choice] {
  first_choices(gates, gates.size, count_of(gates))
}

spec fn first_choices(decided: [Bool], places: Int, count: Int) -> [Choice] {
  claim result.size <= decided.size

  is_gate = decided.last() else return []
  before = decided[..decided.size - 1]
  (left, ahead) = (count - count_of(before), places - before.size)
  earlier = first_choices(before, places, count)
  if not (0 < left < ahead <= max_places) { return earlier }
  earlier + [Choice { is_yes: is_gate, chance: coder.share_of(left, ahead) }]
}

// Starts a code with its gates.
pub fn write(gates: [Bool]) -> Encoder {
  require gates.size <= max_places
  claim result.choices == choices_in(gates)
  claim never panics

  var encoder = Encoder.new(), left = gates.count(is_gate => is_gate)
  for place, is_gate in gates {
    ahead = gates.size - place
    if left == 0 or left == ahead { break }
    encoder.put(is_gate, coder.share_of(left, ahead))
    left -= Int(is_gate)
  }

  encoder
}

// Reads the gates from the start of a code.
pub fn read(edit decoder: Decoder, places: Size, count: Size) -> List<Bool> {
  require count <= places <= max_places
  proved require decoder.choices.is_empty()

  // Any letters lead to the right number of gates.
  claim result.size == places and count_of(result) == count
  claim decoder.choices == choices_in(result) and decoder.letters == old decoder.letters
  claim never panics

  var gates = List<Bool>(), left = count
  gates.reserve(places)
  while 0 < left < places - gates.size {
    is_gate = decoder.get(coder.share_of(left, places - gates.size))
    gates.push(is_gate)
    left -= Int(is_gate)
  }

  gates.grow_to(places, left > 0)
  gates
}
