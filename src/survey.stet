// The walk over a garden's walls. Encoding and decoding both take this one, so they meet the same
// chances, rounded in the same way.
part proofs/survey

import ./alphabet { Letter }
import ./blends { Blends, Segment }
import ./coder { Chance, Choice, Decoder, Encoder }
import ./frontier { Frontier }
import ./garden { Garden, Wall, max_places }
import ./laplacian { InverseLaplacian }
import ./gate_code
import ./layout { Layout }
import ./maze { Design, Maze }
import ./tiling

// A code has the gates, and then the walls.
pub spec fn all_choices(design: Design) -> [Choice] {
  gate_code.choices_in(design.gates) + choices_in(design.layout)
}

// The walls that could go either way, with whether each is open and the chance that it had.
pub spec fn choices_in(decided: Layout) -> [Choice] {
  decreases decided.openings.size
  claim result.size <= decided.openings.size

  position = decided.openings.size - 1
  if position < 2 { return [] }
  before = decided.first(position)
  if frontier.forced(before) is not none { return choices_in(before) }
  choices_in(before) + [Choice { is_yes: decided.openings[position], chance: chance_after(before) }]
}

spec fn chance_after(decided: Layout) -> Chance {
  opaque

  coder.to_chance(laplacian.probability_after(decided))
}

pub fn write_code(maze: Maze) -> List<Letter> {
  require maze.garden.width < tiling.max_slots
  claim coder.is_code(result, all_choices(maze.design()))
  claim never panics except [precision_is_lost]

  var survey = Survey.new(maze.garden, :writing(maze, gate_code.write(maze.gates)))
  survey.walk(maze.garden)
  :writing(_, encoder) = take survey.guide else never
  encoder.finish()
}

// Fails unless the letters are the code of one of the garden's mazes with this many gates.
pub fn read_code(garden: Garden, gate_count: Size, code: [Letter]) -> Maze {
  require garden.width < tiling.max_slots, gate_count <= garden.place_count()
  claim never panics except [precision_is_lost]
  claim if succeeds { is_code_of(code, garden, gate_count, result.design()) }

  claim every whole: Design {
    if is_code_of(code, garden, gate_count, whole) { succeeds and result.design() == whole }
  }

  var decoder = Decoder.new(code)
  gates = gate_code.read(edit decoder, garden.place_count(), gate_count)

  // A corridor has no walls to read, however long it is, so its code can be judged at once.
  if garden.width == 1 {
    prove every whole: Design {
      if is_code_of(code, garden, gate_count, whole) { all_choices(whole) == decoder.choices }
    } by {
      code_leads_to_gates(code, gates, whole)
      corridor_has_no_choices(whole.layout)
    }

    decoder.finish()
  }

  var survey = Survey.new(garden, :reading(decoder))
  survey.walk(garden)
  spec walked = Design { layout: survey.frontier.layout(), gates }
  prove survey.guide.source() == :code(code) and survey.guide.choices() == all_choices(walked)
  :reading(spent) = take survey.guide else never
  maze = (take survey.frontier).finish()
  prove every whole: Design {
    if is_code_of(code, garden, gate_count, whole) { walked == whole }
  } by {
    code_leads_to_one_maze(code, walked, whole)
  }

  spent.finish()
  maze.with_gates(gates)
}

pub spec fn is_code_of(code: [Letter], garden: Garden, gate_count: Int, design: Design) -> Bool {
  design.is_maze()
    and design.layout.garden == garden
    and design.gate_count() == gate_count
    and coder.is_code(code, all_choices(design))
}

// Where a walk's answers come from.
type Guide = writing(read Maze, Encoder) | reading(Decoder)

fn Guide.is_open(edit self, wall: Wall, chance: Chance) -> Bool {
  proved require @choices().size < max_places + 2 * garden.max_cells
  proved require if @source() is :plan(whole) { whole.garden.has(wall) }
  claim never panics
  claim @choices() == (old self).choices() + [Choice { is_yes: result, chance }]
  claim @source() == (old self).source()
  claim if @source() is :plan(whole) { result == whole.is_open(whole.garden.position(wall)) }

  match edit self {
    :writing(maze, encoder) => {
      is_open = maze.is_open(wall)
      encoder.put(is_open, chance)
      is_open
    }
    :reading(decoder) => decoder.get(chance)
  }
}

type Survey {
  frontier: Frontier,
  inverse: InverseLaplacian,
  guide: Guide,
  gate_choices: ProofOnly<List<Choice>>,  // What the guide had coded before the walk began.
}
  claim @inverse.is_replayed(@frontier.layout())
  claim @inverse.garden == @frontier.layout().garden
  claim @guide.choices() == @gate_choices + choices_in(@frontier.layout())
  claim @gate_choices.size <= max_places
  claim if @guide.source() is :plan(whole) { whole.extends(@frontier.layout()) }

fn Survey.new(garden: Garden, take guide: Guide) -> Survey {
  require garden.width < tiling.max_slots
  claim never panics
  proved require guide.choices().size <= max_places
  proved require if guide.source() is :plan(whole) { whole.garden == garden }
  claim result.frontier.layout() == Layout.start(garden) and result.guide.source() == guide.source()
  claim result.gate_choices == guide.choices()

  gate_choices: ProofOnly<List<Choice>> = proof_only(guide.choices())
  Survey {
    frontier: Frontier.new(garden),
    inverse: InverseLaplacian.new(garden),
    guide,
    gate_choices,
  }
}

fn Survey.walk(edit self, garden: Garden) {
  proved require @is_at(garden, 2)
  claim @is_at(garden, 2 * garden.cell_count()) and @guide.source() == (old @guide).source()
  claim not @inverse.is_spoiled
  claim never panics except [precision_is_lost]

  // A claim can't allow a panic in parallel work, so this one waits until that's over.
  @cross_segments(garden)
  if @inverse.is_spoiled { precision_is_lost() }
}

pub fn precision_is_lost() -> never { panic("rounding has spoiled a wall's probability") }

fn Survey.cross_segments(edit self, garden: Garden) {
  proved require @is_at(garden, 2)
  claim never panics
  claim @is_at(garden, 2 * garden.cell_count()) and @guide.source() == (old @guide).source()

  var pending = Blends.suited_to(garden)
  loop {
    // The walk has come to the start of the current segment, whose blends are the garden's own.
    invariant pending.is_replayed(garden) and @is_at(garden, 2 * pending.current.start)

    spec before = pending
    proof blends.segment_is_replayed(before, garden)
    if not pending.advance(segment => @cross(garden, segment)) { return }
    proof blends.advance_is_replayed(before, pending, garden)
  }
}

fn Survey.cross(edit self, garden: Garden, segment: Segment) {
  proved require segment.is_replayed(garden), @is_at(garden, 2 * segment.start)
  proved require segment.start <= segment.end <= garden.cell_count(), segment.suits(garden)
  claim never panics
  claim @is_at(garden, 2 * segment.end) and @guide.source() == (old @guide).source()

  for position in 2 * segment.start..2 * segment.end {
    invariant @is_at(garden, position) and @guide.source() == (old @guide).source()

    @decide(garden.wall_at(position), segment)
  }
}

// Whether a wall is forced is settled exactly, and never by its probability, so rounding can't rule
// out a possible wall or allow an impossible one.
fn Survey.decide(edit self, wall: Wall, segment: Segment) {
  spec decided = (old @frontier).layout()
  proved require decided.is_at(wall), segment.is_replayed(decided.garden)
  proved require 2 * segment.start <= decided.openings.size < 2 * segment.end,
    segment.suits(decided.garden)
  claim never panics
  claim @is_at(decided.garden, decided.openings.size + 1)
  claim @guide.source() == (old @guide).source()

  probability = @inverse.measure(wall, segment)
  spec between = @inverse
  is_open = @frontier.forced_answer(wall) else @guide.is_open(wall, coder.to_chance(probability))
  @frontier.record(wall, is_open)
  @inverse.decide(wall, probability, is_open)
  proof laplacian.step_is_replayed(
    decided,
    wall,
    segment,
    probability,
    is_open,
    old @inverse,
    between,
    @inverse,
  )
  proof choices_after(decided, is_open)
  proof if @guide.source() is :plan(whole) { frontier.maze_has_forced_answer(decided, whole) }
}
