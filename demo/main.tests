import system { FakeLog, FakeStdout }

test "one order ships, and the other is refunded" {
  var stdout = FakeStdout.new()
  code = with Console = edit stdout, Log = FakeLog.new() { main() }
  expect code == 0
  expect stdout.out.utf8_lossy() == """
    A camera is ordered
      set the timer "too slow" for 48 hours
      begin pack
      begin get quote
    pack is done
      "ready" has "pack" and waits for "insure" (token at "get quote")
    get quote is done
      begin insure
      "ready" has "pack" and waits for "insure" (token at "insure")
    insure is done
      clear the timer "too slow"
      begin ship
    ship is done
    The process is complete

    A ring is ordered as a gift
      set the timer "too slow" for 48 hours
      begin pack
      begin get quote
      begin write card
    write card is done
      "ready" has "write card" and waits for "pack" (token at "pack") and "insure" (token at "get quote")
    The order is withdrawn
      clear the timer "too slow"
      cancel pack
      cancel get quote
      begin refund
    refund is done
    The process is complete

    """
}
