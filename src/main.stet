import cli

// Matches loudspeaker drivers into stereo pairs.
data Options {}

Options is cli.Cli

fn main() -> u8 {
  _ = cli.read<Options>("partners") catch e { return cli.report(e) }
  0
}
