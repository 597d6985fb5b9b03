import ./readme

const source: [u8] = embed "laying_out.stet"

test "README.md shows this example, and what it prints" {
  expect main() == 0
  expect readme.shows(source, Console.print.calls.map(call => call.args.t))
}
