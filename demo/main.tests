import system { FakeLog, FakeStdout }

test "the demo prints its report" {
  var stdout = FakeStdout.new()
  code = with Console = edit stdout, Log = FakeLog.new() { main() }
  expect code == 0
  expect stdout.out.utf8_lossy().trim_end() == """
    Matched 4 of 7 members.

    Member    Partner  Distance
    Ashford   Ilford       0.67
    Bexley    Hove         0.61
    Carlisle  Oldham       0.41
    Durham    Preston      0.18

    Left out  Reason
    Elgin     its only eligible partner is taken
    Flagship  the nearest is Ilford, but weekly sales differs by 49 (limit 8) and floor area differs by 710 (limit 150)
    Guernsey  no comparison item agrees on the exact fields

    Feature        When    Members  Comparisons  Std. difference  Variance ratio
    weekly sales   before    64.14         46.9             0.82            1.70
                   after     57.25         57.5            -0.01            0.91
    floor area     before    988.6          741             0.79            1.77
                   after     882.5        892.5            -0.03            0.82
    rivals nearby  before    2.857          2.4             0.25            1.53
                   after       2.5          2.5             0.00            1.00
    """
}
