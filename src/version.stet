// A version of a dish, and how servers' changes merge into it.
import ./stamp { Stamp }

// What to do at one step, such as `patty=medium`. `since` is the order or change that asked for it.
pub data Instruction { step: Text, choice: Text, since: Stamp }

// The instruction for each step of a dish, in cooking order.
pub type Version = List<Instruction> where it.size > 0

// A choice for each step that an order or a change names.
pub type Choices = Map<Text, Text>

pub fn choices_text(choices: Choices) -> Text {
  choices.map((step, choice) => "{step}={choice}").join(" ")
}

pub fn first(choices: Choices, stamp: Stamp) -> Version {
  choices.map((step, choice) => Instruction { step, choice, since: stamp })
}

// Each step is merged by itself, so that changes to different steps are all kept.
pub fn changed(version: Version, choices: Choices, stamp: Stamp) -> Version {
  claim result.size == version.size
  claim every at, was in version {
    if choices.get(was.step) is some(choice) and was.since < stamp {
      result[at] == Instruction { step: was.step, choice, since: stamp }
    } else {
      result[at] == was
    }
  }

  version.map(was => {
    if choices.get(was.step) is some(choice) and was.since < stamp {
      Instruction { step: was.step, choice, since: stamp }
    } else {
      was
    }
  })
}

pub proof fn changes_merge_in_either_order(
  version: Version,
  one: Choices,
  one_stamp: Stamp,
  other: Choices,
  other_stamp: Stamp,
) {
  require one_stamp != other_stamp

  claim changed(changed(version, one, one_stamp), other, other_stamp)
    == changed(changed(version, other, other_stamp), one, one_stamp)
}

pub proof fn a_repeated_change_does_nothing(version: Version, choices: Choices, stamp: Stamp) {
  claim changed(changed(version, choices, stamp), choices, stamp)
    == changed(version, choices, stamp)
}
