import system { FakeLog, FakeStdout }

test "the demo shows the panel before and after its edits" {
  var stdout = FakeStdout.new()
  code = with Console = edit stdout, Log = FakeLog.new() { main() }
  expect code == 0
  expect stdout.out.utf8_lossy() == """
    12 shapes selected
      effects     mixed
        glow      in 4 of 12
          blur    mixed, in 4 of 12
          id      "glow", in 4 of 12
        shadow    shared
          blur    4
          id      "shadow"
      opacity     0.7
      radius      6, in 8 of 12
      tags        mixed
        icon      "icon", in 4 of 12
        ui        "ui"
      width       mixed

    Widen them by 10
    Refused. 10: width must be at most 48; 11: width must be at most 48

    Raise the opacity by 0.1, and tag them
    Changed 12 shapes

    Round their corners
    Changed 8 shapes
    Shape 7 is now \{"width":170,"opacity":0.8,"radius":12,"tags":["ui","final"],"effects":[\{"id":"shadow","blur":4}]}

    Deselect the icons
    8 shapes selected
      effects     shared
        shadow    shared
          blur    4
          id      "shadow"
      opacity     0.8
      radius      12
      tags        shared
        ui        "ui"
        final     "final"
      width       mixed

    Someone else tags shape 8, and we undo twice
    Changed 8 shapes
    Changed 12 shapes
    Shape 7 is now \{"width":170,"opacity":0.7,"radius":6,"tags":["ui"],"effects":[\{"id":"shadow","blur":4}]}
    Shape 8 has the tags icon, ui, theirs

    Undo again, and then redo
    There's no step to take
    Changed 12 shapes
    Shape 7 is now \{"width":170,"opacity":0.8,"radius":6,"tags":["ui","final"],"effects":[\{"id":"shadow","blur":4}]}

    Drag the width slider for 120 frames, and undo once
    Shape 7 is 290 wide
    Changed 8 shapes
    Shape 7 is 170 wide

    """
}
