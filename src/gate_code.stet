// Codes which places are gates, given how many are.
//
// Each place in turn is a gate with a chance of the gates that are left, out of the places that are
// left. Those chances multiply to one over the number of ways to choose the gates, wherever they
// are. Once no gates are left, or only gates, the rest is known and costs nothing.
part proofs/gate_code

import ./alphabet { Letter }
import ./coder { Choice, Decoder, Encoder }
import ./garden { max_places }

pub spec fn count_of(gates: [Bool]) -> Int { gates.count(is_gate => is_gate) }

// The places that could go either way, with whether each is a gate and the chance that it had.
pub spec fn choices_in(gates: [Bool]) -> [Choice] {
  first_choices(gates, gates.size, count_of(gates))
}

// Starts a code with its gates.
pub fn write(gates: [Bool]) -> Encoder {
  require gates.size <= max_places
  claim result.choices == choices_in(gates)
  claim never panics

  var encoder = Encoder.new(), left = gates.count(is_gate => is_gate)
  for place, is_gate in gates {
    invariant left == count_of(gates[place..])
    invariant encoder.choices == first_choices(gates[..place], gates.size, count_of(gates))

    ahead = gates.size - place
    if left == 0 or left == ahead {
      proof rest_is_free(gates, place, gates.size)
      break
    }

    encoder.put(is_gate, coder.share_of(left, ahead))
    left -= Int(is_gate)
  }

  encoder
}

// Reads the gates from the start of a code.
pub fn read(edit decoder: Decoder, places: Size, count: Size) -> List<Bool> {
  require count <= places <= max_places
  proved require decoder.choices.is_empty()

  // Any letters lead to the right number of gates.
  claim result.size == places and count_of(result) == count
  claim decoder.choices == choices_in(result) and decoder.letters == old decoder.letters
  claim terminates
  claim never panics

  var gates = List<Bool>(), left = count
  gates.reserve(places)
  while 0 < left < places - gates.size {
    invariant left == count - count_of(gates) and left <= places - gates.size
    invariant decoder.choices == first_choices(gates, places, count)

    is_gate = decoder.get(coder.share_of(left, places - gates.size))
    gates.push(is_gate)
    left -= Int(is_gate)
  }

  spec coded = gates.size
  gates.grow_to(places, left > 0)
  proof rest_is_free(gates, coded, places)
  gates
}
