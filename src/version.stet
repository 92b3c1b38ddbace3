// A version of a dish, and how servers' changes merge into it.
import ./revision { Revision, original }

// What to do at one step, such as `patty=medium`. `since` is the revision of the order or change
// that asked for it.
pub data Instruction { step: Text, choice: Text, since: Revision }

// The instruction for each step of a dish, in cooking order.
pub type Version = List<Instruction> where it.size > 0

// A choice for each step that an order or a change names.
pub type Choices = Map<Text, Text>

pub fn choices_text(choices: Choices) -> Text {
  choices.map((step, choice) => "{step}={choice}").join(" ")
}

pub fn first(choices: Choices) -> Version {
  choices.map((step, choice) => Instruction { step, choice, since: original })
}

// Each step is merged by itself, so that changes to different steps are all kept.
pub fn changed(version: Version, choices: Choices, revision: Revision) -> Version {
  claim result.size == version.size
  claim every at, was in version {
    if choices.get(was.step) is some(choice) and was.since < revision {
      result[at] == Instruction { step: was.step, choice, since: revision }
    } else {
      result[at] == was
    }
  }

  version.map(was => {
    if choices.get(was.step) is some(choice) and was.since < revision {
      Instruction { step: was.step, choice, since: revision }
    } else {
      was
    }
  })
}

pub proof fn changes_merge_in_either_order(
  version: Version,
  one: Choices,
  one_revision: Revision,
  other: Choices,
  other_revision: Revision,
) {
  require one_revision != other_revision

  claim changed(changed(version, one, one_revision), other, other_revision)
    == changed(changed(version, other, other_revision), one, one_revision)
}

pub proof fn a_repeated_change_does_nothing(
  version: Version,
  choices: Choices,
  revision: Revision,
) {
  claim changed(changed(version, choices, revision), choices, revision)
    == changed(version, choices, revision)
}
