// Checks that README.md's first script prints what it shows.
import ./helpers { played }

const readme: [u8] = embed "../README.md"

fn readme_between(start: Str, end: Str) -> Text {
  text = readme.utf8_lossy()
  (_, some(rest)) = text.cut_text(start) else panic("README.md has the start")
  (inside, some(_)) = rest.cut_text(end) else panic("README.md has the end")
  inside
}

test "the script in README.md runs as shown" {
  expect played(readme_between("<<'END'\n", "END\n")) == readme_between("```text\n", "```")
}
