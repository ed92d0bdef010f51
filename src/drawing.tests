import ./plan
import ./samples

test "hedges join up at their posts" {
  maze = plan.read("""
    +--+--+--+--+
    |           |
    +  +  +--+--+
    |  |        |
    +  +--+  +  +
    |  |     |  |
    +--+--+--+--+
    """)
  expect draw(maze) == """
    ╭───────────────╮
    │               │
    │   ╷   ╶───────┤
    │   │           │
    │   ├───╴   ╷   │
    │   │       │   │
    ╰───┴───────┴───╯

    """
}

expect draw(plan.read("+--+\n|  |\n+--+")) == "╭───╮\n│   │\n╰───╯\n"

test "a gate is a gap, and a post with no hedge is a dot" {
  corridor = plan.read("+--+--+\n|     |\n+--+--+")
  expect draw(samples.with_gates_at(corridor, [(:south, 1), (:east, 0)]))
    == "╭───────╴\n│\n╰───╴   ·\n"
  expect draw(corridor.with_gates(List.filled(6, true))) == "·   ·   ·\n\n·   ·   ·\n"
}
