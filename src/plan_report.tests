import cli

data Pasted { buffer: Delay }

Pasted is cli.Cli

test "a buffer in the advice is read back exactly" (buffer: Delay) {
  expect cli.parse<Pasted>("decluster", ["--buffer", exact_milliseconds(buffer)]).buffer == buffer
}
