import system { FakeLog, FakeStdout }

test "the demo explains the shortage, and keeps to the limits as far as it can" {
  var stdout = FakeStdout.new()
  code = with Console = edit stdout, Log = FakeLog.new() { main() }
  expect code == 0
  expect stdout.out.utf8_lossy().trim_end() == """
    local runs short at depth 9: at least 1/3 local (rounded down) needs 3, and the list has 2
    Keeping to the limits for the first 8:
     1  Steel kettle      chain    0
     2  Smart kettle      online  +2  at most 1/2 chain (rounded up) in the first 2
     3  Copper kettle     local   +4  at least 1/3 local (rounded down) in the first 3
     4  Glass kettle      chain   -2
     5  Travel kettle     chain   -2
     6  Cast iron kettle  local   +4  at least 1/3 local (rounded down) in the first 6
     7  Gooseneck kettle  online  -2
     8  Budget kettle     chain   -2
     9  Camping kettle    online  -1
    10  Retro kettle      chain   -1
    """
}
