import server/scenarios { run_command }

test "the game goes on after a mistake, and ends at quit or the end of the input" with scenarios {
  scenarios.run(main, autostart: false, () => {
    played = run_command("2", input: "fly\n\nquit\ntown 1\n")
    expect played.exit_code == 0 and played.stderr == ""
    expect played.stdout.contains("Town 2\n") and played.stdout.contains("That isn't a command.")
    expect played.stdout.ends_with("Goodbye.\n\n")

    idle = run_command("")
    expect idle.exit_code == 0 and idle.stdout.contains("Town 1\n")
    expect run_command("0").exit_code == 2
  })
}

test "q and exit end the game as quit does, in either case" with scenarios {
  scenarios.run(main, autostart: false, () => {
    played = run_command("", input: "{each("q", "exit", "EXIT")}\nscore\n")
    expect played.exit_code == 0
    expect played.stdout == run_command("").stdout + "The van goes back in its shed. Goodbye.\n\n"
  })
}

test "a question mark prints just what help does" with scenarios {
  scenarios.run(main, autostart: false, () => {
    expect run_command("", input: "?\n") == run_command("", input: "help\n")
  })
}

test "a line may end with CR LF, and the last one needs no end" with scenarios {
  scenarios.run(main, autostart: false, () => {
    expect run_command("", input: "open d3 d4\r\n\r\nscore")
      == run_command("", input: "open D3 D4\nscore\n")
  })
}

test "a line with a left turn or a reversal leaves the test drive where it was" with scenarios {
  scenarios.run(main, autostart: false, () => {
    printed = run_command("", input: "drive srrssrs\ndrive sl\nr back\nmap\n").stdout
    expect printed.contains(
      "\n\nThe van can't turn left. Three rights will have to do."
        + "\n\nThe van can't reverse. Type drive to start again from the depot.\n\nTown 1\n"
    )
    expect printed.ends_with("\nThe test drive waits at D1, facing east.\n\n")
  })
}
