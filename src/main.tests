import server/scenarios { run_command }

test "the game goes on after a mistake, and ends at quit or the end of the input" with scenarios {
  scenarios.run(main, autostart: false, () => {
    played = run_command("2", input: "fly\n\nquit\ntown 1\n")
    expect played.exit_code == 0 and played.stderr == ""
    expect played.stdout.contains("Town 2\n") and played.stdout.contains("That isn't a command.")
    expect played.stdout.ends_with("Goodbye.\n\n")

    idle = run_command("")
    expect idle.exit_code == 0 and idle.stdout.contains("Town 1\n")
    expect run_command("0").exit_code == 2
  })
}
