import system { FakeLog, FakeStdout }

test "the demo carries on when local sellers run out, and says what was missed" {
  var stdout = FakeStdout.new()
  code = with Console = edit stdout, Log = FakeLog.new() { main() }
  expect code == 0
  expect stdout.out.utf8_lossy().trim_end() == """
     1  Steel kettle      chain    0
     2  Smart kettle      online  +2  at most 1/2 chain (rounded up) in the first 2
     3  Copper kettle     local   +4  at least 1/3 local (rounded down) in the first 3
     4  Glass kettle      chain   -2
     5  Travel kettle     chain   -2
     6  Cast iron kettle  local   +4  at least 1/3 local (rounded down) in the first 6
     7  Gooseneck kettle  online  -2
     8  Budget kettle     chain   -2
     9  Camping kettle    online  -1
    10  Retro kettle      chain   -1
    Missed: at least 1/3 local (rounded down) is broken at 2 depths, first at depth 9, and at worst is 1 item short
    """
}
