// Why a code leads to just one choice of gates.
part of gate_code

// The places that could go either way, among the first `decided`.
spec fn first_choices(decided: [Bool], places: Int, count: Int) -> [Choice] {
  claim result.size <= decided.size

  is_gate = decided.last() else return []
  before = decided[..decided.size - 1]
  (left, ahead) = (count - count_of(before), places - before.size)
  earlier = first_choices(before, places, count)
  if not (0 < left < ahead <= max_places) { return earlier }
  earlier + [Choice { is_yes: is_gate, chance: coder.share_of(left, ahead) }]
}

// Once no gates are left, or only gates, there are no more choices.
proof fn rest_is_free(gates: [Bool], start: Int, end: Int) {
  spec left = count_of(gates[start..])

  require 0 <= start <= end <= gates.size
  require left == 0 or left == gates.size - start
  decreases end

  claim first_choices(gates[..end], gates.size, count_of(gates))
    == first_choices(gates[..start], gates.size, count_of(gates))

  if end > start { rest_is_free(gates, start, end - 1) }
}

pub proof fn no_gates_have_no_choices(gates: [Bool]) {
  require count_of(gates) == 0
  claim choices_in(gates).is_empty()

  rest_is_free(gates, 0, gates.size)
}

proof fn counts_add_up(gates: [Bool], at: Int) {
  require 0 <= at <= gates.size
  claim count_of(gates) == count_of(gates[..at]) + count_of(gates[at..])
  claim 0 <= count_of(gates[..at]) <= at and 0 <= count_of(gates[at..]) <= gates.size - at
}

pub proof fn code_leads_to_one_choice(code: [Letter], one: [Bool], other: [Bool]) {
  require one.size == other.size <= max_places, count_of(one) == count_of(other)
  require coder.leads_to(code, choices_in(one)), coder.leads_to(code, choices_in(other))
  claim one == other

  places_agree(code, one, other, one.size)
}

// After the same answers, the next place is settled in the same way, or else has the same chance.
proof fn places_agree(code: [Letter], one: [Bool], other: [Bool], end: Int) {
  spec count = count_of(one)

  require one.size == other.size <= max_places, count == count_of(other), 0 <= end <= one.size
  require coder.leads_to(code, first_choices(one[..end], one.size, count))
  require coder.leads_to(code, first_choices(other[..end], one.size, count))
  decreases end

  claim one[..end] == other[..end]

  if end == 0 { return }
  at = end - 1
  earlier = first_choices(one[..at], one.size, count)
  coder.leads_to_prefix(code, earlier, first_choices(one[..end], one.size, count))
  coder.leads_to_prefix(
    code,
    first_choices(other[..at], one.size, count),
    first_choices(other[..end], one.size, count),
  )
  places_agree(code, one, other, at)
  (left, ahead) = (count - count_of(one[..at]), one.size - at)
  if 0 < left < ahead {
    chance = coder.share_of(left, ahead)
    coder.one_answer_fits(
      code,
      earlier,
      Choice { is_yes: one[at], chance },
      Choice { is_yes: other[at], chance },
    )
  } else {
    counts_add_up(one[at..], 1)
    counts_add_up(other[at..], 1)
  }
}
