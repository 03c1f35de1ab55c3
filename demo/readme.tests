// Holds README.md's examples to the programs in this folder, which the tests run.

const readme: Str = embed "../README.md"

// Checks that README.md shows this program from its import on, and says that it prints just this.
pub fn expect_shown(program: Str, printed: Str) {
  code = program.cut_text("import fairmap").1 else panic("each demo imports the package")
  example = "```stet\nimport local/fairmap{code}```\nThis prints "
  expect readme.cut_text(example).1 is some(rest) and quoted(rest.cut('\n').0) == printed.lines()
}

// Returns each piece of a line that's in backticks.
fn quoted(line: Str) -> List<Str> {
  pieces = line.split('`').list()
  List.filled_by(pieces.size / 2, n => pieces[2 * n + 1])
}

test "README.md has no example but those in cache.stet, sessions.stet and carts.stet" {
  expect readme.count("```stet") == 3
}
