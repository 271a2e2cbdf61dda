import system { FakeLog, FakeStdout }

test "the demo prints the answers that were worked out by hand" {
  var stdout = FakeStdout.new()
  code = with Console = edit stdout, Log = FakeLog.new() { main() }
  expect code == 0
  expect stdout.out.utf8_lossy().trim_end() == """
    3 trees, stored as 14 links
      0..400: ((Aina Bako)20 (Fara Tiana)50)200
      400..700: (Aina (Tiana (Bako Fara)30)50)200
      700..1000: ((Aina Bako)20 (Fara Tiana)50)200
    Carriers
      mutation 0, at 120: Aina, Bako
      mutation 1, at 550: Bako, Tiana
      mutation 2, at 550: Fara
    Average generations to a common ancestor
      Aina and Bako: 74.0
      Aina and Fara: 200.0
      Aina and Tiana: 200.0
      Bako and Fara: 149.0
      Bako and Tiana: 155.0
      Fara and Tiana: 50.0
    """
}
