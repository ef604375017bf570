import system { FakeLog, FakeStdout }

test "the demo tells the story of a week" {
  var stdout = FakeStdout.new()
  code = with Console = edit stdout, Log = FakeLog.new() { main() }
  expect code == 0
  expect stdout.out.utf8_lossy() == """
    Monday: recommended Ann, driven by Ann
      Bob -1/3, Cy -1/3, Ann 2/3
    Tuesday: recommended Cy and Dee, driven by Cy and Dee
      Bob -5/6, Ann 1/6, Cy 1/6, Dee 1/2
    Wednesday: recommended Bob, driven by Ann
      Bob -7/6, Cy 1/6, Dee 1/6, Ann 5/6
    Correction: Dee rode on Monday too
      Bob -13/12, Dee -1/12, Cy 1/4, Ann 11/12
    Bob leaves
      Bob pays Ann for 11/12 of a turn
      Bob pays Cy for 1/6 of a turn
      Dee -1/12, Cy 1/12
    Thursday: Ann takes Eve, Cy, Dee
      Eve is spared
      Dee -1/3, Eve -1/4, Cy -1/6, Ann 3/4
    Eve is really Eva, which changes Thursday
      Dee -1/3, Eva -1/4, Cy -1/6, Ann 3/4
    Saved and read back
      Dee -1/3, Eva -1/4, Cy -1/6, Ann 3/4

    """
}

test "a saved ledger with a misspelled field is refused, and isn't read with other standings" {
  saved = `[{"id":"lunch","entry":{"type":"occasion","attendees":[{"name":"Ann"},{"name":"Bob"}],"servers":["Ann"],"burden":900}}]`
  expect "{load(saved).standing("Ann")}" == "450"
  expect load(saved.replace("burden", "Burden")) fails json.Error { .. }
}
