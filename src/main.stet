import cli
import io
import ./session { Session }

// Half a Scale Each: a card game in which you and a computer partner finish melodies between you.
data Options {
  seed: Int?,  // deal the same cards as another game with this seed
}

Options is cli.Cli { seed as "--seed N" }

// A fresh seed is kept short, so that it's easy to type again.
const fresh_seeds = 1_000_000

fn main() -> u8 {
  options = cli.read<Options>("half-a-scale") catch e { return cli.report(e) }
  var session = Session.new(options.seed else Random.below(fresh_seeds))
  var input = io.stdin()
  loop {
    for line in session.take_output() { Console.print(line) }
    if session.has_ended { return 0 }
    reply = input.read_line() catch e { return io.report(1, "half-a-scale: {e}") }
    line = reply else return 0
    session.respond(line.utf8_lossy())
  }
}
