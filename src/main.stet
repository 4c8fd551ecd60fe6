import cli

// Ranks unreliable tests by the build minutes that their reruns wasted.
data Options { folder: cli.File }

Options is cli.Cli { folder as "FOLDER" }

fn main() -> u8 {
  _ = cli.read<Options>("flaky") catch e { return cli.report(e) }
  0
}
