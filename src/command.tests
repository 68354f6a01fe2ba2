// What the tests need to run the real command on a simulated machine.
import server/scenarios { CommandResult }
import ./main

// The machine has this chart, in a file called "lace".
pub const lace = """
  title: Little lace

  legend:
    .    = k
    -    = p
    O    = yo
    /    = k2tog
    \\    = ssk
    x    = no stitch
    <<>> = 2/2 RC

  chart:
      - | < < > > - - | -  3
    2 - | . . / O \\ O | -
      - | . . . . . . | -  1
  """

pub fn with_tool(scene: fn()) {
  scenarios.run(main.main, autostart: false, files: [("lace", lace)], scene)
}

pub fn printed(text: Str) -> CommandResult { CommandResult { stdout: "{text}\n" } }

pub fn refused(text: Str) -> CommandResult { CommandResult { exit_code: 1, stderr: "{text}\n" } }
