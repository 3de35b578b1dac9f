// A story is of an incident, which a fox saw, or is a rumour, which a rabbit made up. It holds
// nothing that a fox couldn't have seen or heard.
import ./fox { Fox }
import ./ground { Ground }
import ./plea { Manner }

// What the rabbit did after it landed, and how miserable that looked, out of 100.
pub table Outcome | misery: Misery {
  taunted         | 0
  bolted          | 0
  limped          | 50
  howled          | 100
}

pub type Misery = Int where 0 <= it <= 100

pub data Story {
  id: Size,       // the same in every retelling, and higher for a later story
  at: Int,        // in seconds since the game began
  witness: Fox?,  // none for a rumour
  rabbit: Text,
  manner: Manner,  // how the rabbit spoke of the ground, or silence if that trick was spoiled
  ground: Ground,
  outcome: Outcome,
} where witness is not none or outcome == :howled

pub fn Story.is_rumour(self) -> Bool { @witness is none }

pub fn Story.is_about(self, rabbit: Str, ground: Ground) -> Bool {
  @ground == ground and @rabbit == rabbit
}

// Whether this shows a rumour up. It has to be the later story, so it's never forgotten first.
pub fn Story.exposes(self, rumour: Story) -> Bool {
  @outcome != :howled
    and @is_about(rumour.rabbit, rumour.ground)
    and (@at, @id) > (rumour.at, rumour.id)
}
