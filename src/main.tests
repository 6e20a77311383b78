// These tests run the real main, and the real Python module, on a simulated machine.
import server/scenarios { CommandResult, run_command }
import ./samples { small }

fn with_tool(scene: fn()) {
  scenarios.run(main, autostart: false, files: [("small.json", small.utf8_lossy())], scene)
}

fn printed(lines: Str) -> CommandResult { CommandResult { stdout: "{lines}\n" } }

fn refused(message: Str) -> CommandResult {
  CommandResult { exit_code: 2, stderr: "admissions: {message}\n" }
}

test "offers lists everyone" with scenarios {
  expected = """
    number,name,program,place
    1,Ana,Medicine,general
    2,Ben,Nursing,general
    3,Cleo,History,general
    4,Dev,Nursing,rural
    5,Eli,,
    """
  with_tool(() => {
    expect run_command("offers small.json") == printed(expected)
    expect run_command("offers -", input: small) == printed(expected)
    expect run_command("offers -", input: small.replace("Ana", "=1+1")).stdout.contains("'=1+1")
  })
}

test "input that's missing or wrong is refused" with scenarios {
  with_tool(() => {
    expect run_command("offers x") == refused(`"x": no such file or folder`)
    expect run_command("offers -", input: small.replace(`["Nursing"]`, `["Law"]`))
      == refused("applicant 4 chooses an unknown program: Law")
    expect run_command("offers -", input: small[..100]).exit_code == 2
  })
}
