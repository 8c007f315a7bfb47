import ./asking { request_for }
import ./request { Request }

test "in each doubtful line, the cue that settles it asks who bumped him, and a weaker one doesn't" {
  (line, wanted) = each(
    ("was anyone there after 4:30?", Request.about_then([:people], [16, 17])),
    ("was anyone there after 4:00, at the bump?", Request.bumps([4])),
    ("what did you see between bumps 1 and 2?", Request.spells([1])),
    ("did you see the bumps between 1 and 2?", Request.bumps([0, 1])),
    ("did anyone bump you after bump 5?", Request.about_then([:people], [15, 16, 17])),
    ("did anyone spin you after bump 1?", Request.spells([1])),  // which ends with its bump
    ("who spun you between bump 1 and 2:40?", Request.rocks([3, 4])),
    ("who bumped you between bump 1 and 2:40?", Request.bumps([0])),
  )
  expect request_for(line) == wanted
}
