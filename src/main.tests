// The command's arguments and streams. The other tests of the whole program are in scenes/.
import server/scenarios { run_command, start_command, write_file }
import ./scenes/helpers { aircraft, refused, with_tool }

test "wrong arguments, and input that can't be read" with scenarios {
  with_tool(() => {
    for arguments in ["a b", "- -", "--help", "--", "-x"] {
      expect run_command(arguments) == refused("error: usage")
    }

    for arguments in ["absent.txt", ".", "''"] {
      expect run_command(arguments) == refused("error: unreadable")
    }
  })
}

test "output that can't be written" with scenarios {
  with_tool(() => {
    write_file("a.txt", aircraft)
    process = start_command("a.txt")
    process.close_output()
    expect process.wait_for_exit(1m) == 2
    expect process.stderr() == "error: unwritable\n"
  })
}
