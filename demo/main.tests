import server/scenarios { CommandResult, run_command }

test "it explains a header of two lines, and writes it as one" with scenarios {
  scenarios.run(main, autostart: false, scene: () => {
    input = "regions=( north south );strict=?1, trace=\"a1\"\nlimit=100; window=060\n"
    stdout = """
      100 requests every 60 s
      only in north
      only in south
      kept aside: trace is "a1"
      canonical: limit=100;window=60, regions=(north south);strict, trace="a1"

      """

    expect run_command("", input: input) == CommandResult { stdout }
  })
}

test "it says where a header goes wrong" with scenarios {
  scenarios.run(main, autostart: false, scene: () => {
    stdout = "refused: line 2, column 7: out of range: expected an integer from 0 to 1000\n"
    expect run_command("", input: "regions=()\nlimit=5000\n")
      == CommandResult { exit_code: 1, stdout }
  })
}
