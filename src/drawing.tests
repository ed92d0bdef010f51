import ./plan

test "hedges join up at their posts" {
  maze = plan.read("""
    +--+--+--+--+
    |           |
    +  +  +--+--+
    |  |        |
    +  +--+  +  +
    |  |     |  |
    +--+--+--+--+
    """)
  expect draw(maze) == """
    ╭───────────────╮
    │               │
    │   ╷   ╶───────┤
    │   │           │
    │   ├───╴   ╷   │
    │   │       │   │
    ╰───┴───────┴───╯

    """
}

expect draw(plan.read("+--+\n|  |\n+--+")) == "╭───╮\n│   │\n╰───╯\n"
