// Why a code leads to just one maze.
part of survey

// What stays the same in a Guide.
spec type Source = plan(Layout) | code(List<Letter>)

spec fn Guide.source(self) -> Source {
  opaque

  claim if result is :plan(whole) { whole.is_maze() }

  match self {
    :writing(maze, _) => :plan(maze.layout())
    :reading(decoder) => :code(decoder.letters)
  }
}

spec fn Guide.choices(self) -> [Choice] {
  opaque

  match self {
    :writing(_, encoder) => encoder.choices
    :reading(decoder) => decoder.choices
  }
}

spec fn Survey.is_at(self, garden: Garden, position: Int) -> Bool {
  @frontier.layout().garden == garden and @frontier.layout().openings.size == position
}

proof fn choices_after(decided: Layout, is_open: Bool) {
  spec choice = Choice { is_yes: is_open, chance: chance_after(decided) }

  require decided.openings.size >= 2

  claim choices_in(decided.then(is_open))
    == if frontier.forced(decided) is none {
      choices_in(decided) + [choice]
    } else {
      choices_in(decided)
    }
}

proof fn corridor_has_no_choices(decided: Layout) {
  require decided.garden.width == 1
  decreases decided.openings.size
  claim choices_in(decided).is_empty()

  if decided.openings.size > 2 {
    corridor_has_no_choices(decided.first(decided.openings.size - 1))
  }
}

proof fn code_leads_to_gates(code: [Letter], gates: [Bool], whole: Design) {
  require whole.is_maze(), coder.is_code(code, all_choices(whole))
  require gates.size == whole.gates.size, gate_code.count_of(gates) == whole.gate_count()
  require coder.leads_to(code, gate_code.choices_in(gates))
  claim gates == whole.gates

  coder.leads_to_prefix(code, gate_code.choices_in(whole.gates), all_choices(whole))
  gate_code.code_leads_to_one_choice(code, gates, whole.gates)
}

proof fn code_leads_to_one_maze(code: [Letter], one: Design, other: Design) {
  require one.is_maze(), coder.leads_to(code, all_choices(one))
  require is_code_of(code, one.layout.garden, one.gate_count(), other)
  claim one == other

  start = gate_code.choices_in(one.gates)
  coder.leads_to_prefix(code, start, all_choices(one))
  code_leads_to_gates(code, one.gates, other)
  walks_agree(code, start, one.layout, other.layout, one.layout.openings.size)
}

// After the same answers, the next wall is forced in the same way, or else has the same chance.
proof fn walks_agree(code: [Letter], start: [Choice], one: Layout, other: Layout, count: Int) {
  require one.is_maze(), other.is_maze(), one.garden == other.garden
  require coder.leads_to(code, start + choices_in(one)),
    coder.leads_to(code, start + choices_in(other))
  require 2 <= count <= one.openings.size
  decreases count
  claim one.first(count) == other.first(count)

  if count == 2 { return }
  walks_agree(code, start, one, other, count - 1)
  before = one.first(count - 1)
  (answer, other_answer) = (one.openings[count - 1], other.openings[count - 1])
  prove one.first(count) == before.then(answer) and other.first(count) == before.then(other_answer)
  if frontier.forced(before) is none {
    leads_to_first(code, start, one, count)
    leads_to_first(code, start, other, count)
    choices_after(before, answer)
    choices_after(before, other_answer)
    chance = chance_after(before)
    coder.one_answer_fits(
      code,
      start + choices_in(before),
      Choice { is_yes: answer, chance },
      Choice { is_yes: other_answer, chance },
    )
  } else {
    frontier.maze_has_forced_answer(before, one)
    frontier.maze_has_forced_answer(before, other)
  }
}

proof fn leads_to_first(code: [Letter], start: [Choice], whole: Layout, count: Int) {
  require coder.leads_to(code, start + choices_in(whole)), 2 <= count <= whole.openings.size
  decreases whole.openings.size
  claim coder.leads_to(code, start + choices_in(whole.first(count)))

  if count < whole.openings.size {
    before = whole.first(whole.openings.size - 1)
    coder.leads_to_prefix(code, start + choices_in(before), start + choices_in(whole))
    leads_to_first(code, start, before, count)
  }
}

// This is what lets a header tell such a corridor from a gated maze.
pub proof fn plain_corridor_has_one_letter(code: [Letter], design: Design) {
  require design.layout.garden.width == 1, design.gate_count() == 0
  require coder.is_code(code, all_choices(design))
  claim code.size == 1

  corridor_has_no_choices(design.layout)
  gate_code.no_gates_have_no_choices(design.gates)
}
