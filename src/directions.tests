import ./sketch { route, stretch, toy_town }

expect door_list([2]) == "door 2"
expect door_list([3, 1, 2]) == "doors 3, 1 and 2"

test "each straight run is a line, and each door is called at once" {
  town = toy_town().changed([stretch("B2 C2")])
  expect describe_route(town, route("A1 B1 B2 A2 A1 B1 C1 C2 B2 A2 A1 B1")) == [
    "   1. Leave the depot and go east to B1.",
    "   2. Turn right at B1 and go south to B2.",
    "   3. Turn right at B2 and go west to A2, calling at door 1.",
    "   4. Turn right at A2 and go north to A1.",
    "   5. Turn right at A1 and go east to C1.",
    "   6. Turn right at C1 and go south to C2, calling at door 2.",
    "   7. Turn right at C2 and go west to A2.",
    "   8. Turn right at A2 and go north to A1.",
    "   9. Turn right at A1 and go east to the depot.",
  ]
}
