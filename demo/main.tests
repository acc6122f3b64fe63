import system { FakeStdout }

test "the questionnaire loses half of its questions" {
  var stdout = FakeStdout.new()
  code = with Console = edit stdout { main() }
  expect code == 0
  expect stdout.out.utf8_lossy().cut_text("After:\n").1 == """
    Q1: age < 12
      yes -> free
      no -> Q4: age > 64
        yes -> reduced
        no -> Q5: job in ["student", "apprentice"]
          yes -> reduced
          no -> full

    Removed:
    Q3: age >= 65; the answer is always no, since Q1 was yes
    Q6: job in ["apprentice"]; its yes branch was joined to the yes branch of Q5, which gives the same outcomes, by changing Q5
    Q2: age < 6; its no branch was joined to the yes branch of Q2, which gives the same outcomes

    Examples:
    Map \{ "age": 0 } -> free
    Map \{ "age": 65 } -> reduced
    Map \{ "age": 12, "job": "student" } -> reduced
    Map \{ "age": 12, "job": "other" } -> full

    """
}
