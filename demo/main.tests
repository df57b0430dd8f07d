import system { FakeLog, FakeStdout }

test "the demo prints its outline, and then only what each edit changes" {
  var stdout = FakeStdout.new()
  code = with Console = edit stdout, Log = FakeLog.new() { main() }
  expect code == 0
  expect stdout.out.utf8_lossy() == """
    1. Birds (550 words, blue)
       1. Bats (250 words, blue)
          1. Roosts (50 words, blue)
       2. Owls (300 words, blue)
    2. Mammals (0 words, brown)
    Owls grows:
      Owls: words is 400 (was 300)
      Birds: words is 650 (was 550)
      Guide: words is 650 (was 550)
    Bats moves to Mammals:
      Owls: number is 1 (was 2)
      Birds: words is 400 (was 650)
      Bats: color is brown (was blue)
      Roosts: color is brown (was blue)
      Mammals: words is 250 (was 0)

    """
}
