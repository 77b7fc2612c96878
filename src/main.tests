// These tests run the real main on a simulated machine.
import server/scenarios { becomes_true, run_command, start_command }
import ./helpers { around, ask, on_one_line }

fn with_game(scene: fn()) { scenarios.run(main, autostart: false, scene) }

test "a game ends at a choice, at quit or with its input" with scenarios {
  with_game(() => {
    chosen = run_command("--seed 1", input: "\nchoose 1\r\nhelp\n")
    expect chosen.exit_code == 0 and chosen.stdout.contains("the whole bed blooms")
    expect not chosen.stdout.contains("show the pedigree")

    for word in ["quit", "exit"] {
      left = run_command("--seed 1", input: "{word}\nchoose 1\n")
      expect left.exit_code == 0 and left.stdout.ends_with("without a bulb.\n\n")
    }

    ended = run_command("--seed 1")
    expect ended.exit_code == 0 and ended.stdout.ends_with("or help.\n\n")
  })
}

test "the title's options play a random puzzle again" with scenarios {
  with_game(() => {
    first = run_command("--level journeyman")
    options = first.stdout.lines()[0].cut('(').1 else panic("no options in the title")
    expect run_command(options.trim_suffix(")")) == first
  })
}

test "a seed may be negative" with scenarios {
  with_game(() => {
    lines = run_command("--seed -5").stdout.lines().map(line => copy line)
    expect lines[0].ends_with("(--level apprentice --seed -5)")
    expect lines.any(line => line.starts_with("Prized: pale yellow."))
    for_sale = lines.filter(line => line.contains("(record for sale)"))
    expect for_sale.map(line => around(line, " ").0) == ["Anna", "Floris", "Ida"]
  })
}

test "a wrong option is refused" with scenarios {
  with_game(() => {
    expect run_command("--level wizard").exit_code == 2
    expect run_command("--seed tulip").exit_code == 2
  })
}

test "on a terminal, each line is answered as it's typed" with scenarios {
  with_game(() => {
    game = start_command("--seed 1", has_terminal: true)
    expect becomes_true(1s, () => game.terminal_output().contains("PENCIL"))
    game.type_text("note anna rb\n")
    expect becomes_true(1s, () => game.terminal_output().contains("Anna: RB"))
    game.type_text("quit\n")
    expect game.wait_for_exit(1s) == 0
  })
}

test "the program prints the session's replies for the chosen level and seed" with scenarios {
  lines: List<Text> = ["hint", "buy anna", "buy bram", "dance", "ledger", "choose 2"]
  var session = Session(dealer.deal(:journeyman, 3))
  var expected = "BEFORE THE BULB BLOOMS  (--level journeyman --seed 3)\n\n{session.opening()}\n\n"
  for line in lines { expected.add("\n{ask(edit session, line)}\n\n") }

  with_game(() => {
    expect run_command("--level journeyman --seed 3", input: lines.join("\n")).stdout == expected
  })
}

// Returns the text without its tints, and then just the words that had none.
fn read_tints(screen: Str) -> (Text, Text) {
  var whole = "", untinted = ""
  for piece in screen.split_text("\u{1b}[0m") {
    (before, tinted) = piece.cut_text("\u{1b}[")
    whole.add("{before}{tinted?.cut('m').1 else ""}")
    untinted.add("{before} * ")
  }

  (whole, on_one_line(untinted))
}

test "a terminal shows each color's name in that color, unless NO_COLOR is set" with scenarios {
  no_color = each("", "1")
  scenarios.run(main, autostart: false, settings: ["TERM=xterm", "NO_COLOR={no_color}"], () => {
    moves = "hint\nhint\nshow 1\nwhy 1\nwhy 2\nwhy ida r d\nchoose 1\n"
    for seed in 0..8 {
      piped = run_command("--seed {seed}", input: moves).stdout
      game = start_command("--seed {seed}", piped_input: moves.bytes, has_terminal: true)
      expect game.wait_for_exit(1s) == 0
      screen = game.terminal_output().replace("\r\n", "\n")
      (whole, untinted) = read_tints(screen)
      expect whole == piped
      if no_color == "1" {
        expect screen == piped
      } else {
        for hue in ["red", "purple", "blue", "yellow"] {
          expect not untinted.contains("deep {hue}") and not untinted.contains("pale {hue}")
        }
      }
    }
  })
}

test "a terminal with 256 colors tints each flower's petals as it does its name" with scenarios {
  scenarios.run(main, autostart: false, settings: ["TERM=xterm-256color"], () => {
    game = start_command("--seed 32", piped_input: "choose 1\n".bytes, has_terminal: true)
    expect game.wait_for_exit(1s) == 0

    // Each tint is written as <160mtext>, and the spaces between the flowers are closed up.
    screen = game.terminal_output().replace("\u{1b}[0m", ">").replace("\u{1b}[38;5;", "<")
    rows = screen.lines().map(row => on_one_line(row))
    top = rows.find(`<160m|\/\/|> <117m|\/\/|> <27m|\/\/|>`) else panic("no such petals: {screen}")
    expect rows[top + 1] == `<160m|####|> <117m|::::|> <27m|####|>`
    expect rows[top + 2] == `<160m\##/> <117m\::/> <27m\##/>`
    expect rows[top + 7] == "<160mdeep red> <117mpale blue> <27mdeep blue>"
  })
}
