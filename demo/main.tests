import system { FakeLog, FakeStdout }

test "the demo asks for hints, and then converts an order there and back" {
  var stdout = FakeStdout.new()
  code = with Console = edit stdout, Log = FakeLog.new() { main() }
  expect code == 0
  printed = stdout.out.utf8_lossy()
  expect printed.contains("fields buyer, recipient could each be any of card.payer, card.contact")
  expect printed.contains(
    `cash({ order: "1042", payer: "ann@example.com", contact: "bo@example.com" })`
  )
  expect printed.ends_with(
    `buyer: "ann@example.com", recipient: "bo@example.com", payment: cash }` + "\n"
  )
}
