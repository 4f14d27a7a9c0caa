// Removals and conflicts, as the command tells of them. examples/ has more of both.
import server/scenarios { run_command }
import ./main { printed, with_tool }

test "a removal can be wiped, and the word unset is an ordinary value" with scenarios {
  with_tool(() => {
    steps = "laptop ann\nset ann font unset\nbackup ann b\nunset ann font\nshow ann\nrestore ann b"
    output = run_command("run -", input: steps).stdout

    expect output.contains("ann is ann, with no settings\n")
    expect output.contains("Edits wiped by a restore\n    ann#2 (font unset)\n\n")
    expect output.contains("Settings\n    font = unset\n\nEdits: 2 made, 1 kept, 1 wiped")
  })
}

test "a conflict is open again if a restore wipes the edit that settled it" with scenarios {
  with_tool(() => {
    steps = """
      laptop ann
      laptop bob
      set ann theme dark
      set bob theme light
      sync ann bob
      backup ann before
      set ann theme dark
      restore ann before
      """

    expect run_command("run - --brief", input: steps) == printed(
      "Edits: 3 made, 2 kept, 1 wiped by a restore\nForks: 0 found\nRescued edits: 0\n"
        + "Conflicts: 1 open\nMessages: 7 sent, 0 lost, 0 repeated\n"
    )
  })
}
