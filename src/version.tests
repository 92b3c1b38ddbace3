import ./helpers { burger }
import ./stamp { Stamp }

fn at(time: Int, node: Str) -> Revision { [Stamp { time, node }] }

fn with_change(version: Version, step: Str, choice: Str, revision: Revision) -> Version {
  var choices = Map<Text, Text>()
  choices[step] = choice
  changed(version, choices, revision)
}

fn choices_of(version: Version) -> List<Text> { version.map(each => each.choice) }

test "changes to different steps are both kept, even if the older one arrives last" {
  rare = with_change(burger().ordered, "patty", "rare", at(3, "ann"))
  expect choices_of(with_change(rare, "toppings", "none", at(2, "bo"))) == ["rare", "none"]
}

test "the later change to a step wins, and the later name breaks a tie" {
  rare = with_change(burger().ordered, "patty", "rare", at(3, "bo"))
  expect with_change(rare, "patty", "well", at(2, "cy")) == rare
  expect with_change(rare, "patty", "well", at(3, "ann")) == rare
  expect choices_of(with_change(rare, "patty", "well", at(3, "cy"))) == ["well", "onion"]
  expect choices_of(with_change(rare, "patty", "well", at(4, "ann"))) == ["well", "onion"]
}
