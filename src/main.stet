import cli

// A heredity puzzle: find the one tulip bulb that is certain to bloom in the prized color.
data Options {}

Options is cli.Cli

fn main() -> u8 {
  _ = cli.read<Options>("bulb") catch e { return cli.report(e) }
  Console.print("BEFORE THE BULB BLOOMS")
  0
}
