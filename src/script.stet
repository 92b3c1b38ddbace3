// Reads and writes a script, which sets up a kitchen and says what happens in it. README.md has the
// language.
import unicode
import ./kitchen { Incident, Roster }
import ./node { Action, Role }
import ./ticket { Order, Work }
import ./version { Choices, choices_text }
import ./wireless { Faults, Loss, Percent }

pub type Command = act(Text, Action) | incident(Incident) | show | tickets(Text)

pub data Script { seed: u64 = 1, roster: Roster = Map(), commands: List<Command> = [] }

pub data Mistake { line_number: Int, message: Text }

type Invalid { message: Text }

fn invalid(take message: Text) -> Invalid { Invalid { message } }

// Fails with the first Mistake. In a script that's returned, every device that's named exists.
pub fn parse(text: Str) -> Script {
  var script = Script {}
  for index, line in text.lines() {
    script.add_line(line) catch e { fail Mistake { line_number: index + 1, message: e.message } }
  }

  script
}

// A `#` begins a comment only at the start of a word.
fn without_comment(line: Str) -> Str {
  var starts_word = true
  for (at, c) in unicode.char_indices(line) {
    if c == '#' and starts_word { return line[..at] }
    starts_word = c.is_space()
  }

  line
}

// An editor may show what follows one of these as a line of its own, so no comment may have one.
fn is_line_break(c: Char) -> Bool {
  c is '\r' | '\u{b}' | '\u{c}' | '\u{85}' | '\u{2028}' | '\u{2029}'
}

fn Script.add_line(edit self, line: Str) {
  code = without_comment(line)
  if line.chars.any(is_line_break) or code.chars.any(c => c != '\t' and c.is_unsafe_to_print()) {
    fail invalid("it has a control character")
  }

  words = unicode.words(code)
  match words {
    [] => {}
    ["seed", number] => @seed = number.to_u64() else fail invalid("a seed is a whole number")
    ["servers", _, ..] => for name in words[1..] { @declare(name, :server) }
    ["stations", _, ..] => for name in words[1..] { @declare(name, :station) }
    ["show"] => @commands.push(:show)
    ["tickets", name] => @commands.push(:tickets(@device(name)))
    [first, ..] => {
      command: Command = if first.strip_suffix(":") is some(name) {
        :act(@device(name), @action(words[1..]))
      } else {
        :incident(@incident(words))
      }

      @commands.push(command)
    }
  }
}

fn Script.declare(edit self, name: Str, role: Role) {
  if @roster.has(name) { fail invalid("there's already a device named {name}") }
  @roster[name] = role
}

fn Script.device(self, name: Str) -> Text {
  if not @roster.has(name) {
    fail invalid("no server or station named {name} has been declared")
  }

  name
}

fn Script.action(self, words: [Str]) -> Action {
  match words {
    ["order", dish, "at", station, _, ..] => {
      if @roster[@device(station)] != :station { fail invalid("{station} isn't a station") }
      :order(Order { dish, station, choices: parse_choices(words[4..]) })
    }
    ["order", ..] => fail invalid("expected order DISH at STATION STEP=CHOICE...")
    ["change", id, _, ..] => :change(id, parse_choices(words[2..]))
    ["change", ..] => fail invalid("expected change TICKET STEP=CHOICE...")
    ["cancel", id] => :cancel(id)
    ["serve", id] => :serve(id)
    ["return", id] => :take_back(id)
    ["serve" | "return", ..] => fail invalid("expected {words[0]} TICKET")
    [verb, id] if Work.from_name(verb) is some(work) => :work(id, work)
    else => fail invalid(
      "expected order or change, or cancel, serve, return, start, finish, bin or drop and a ticket"
    )
  }
}

fn Script.incident(self, words: [Str]) -> Incident {
  match words {
    ["wait", ticks] => :wait(parse_count(ticks))
    ["sync"] => :sync
    ["wireless", ..] => :faults(parse_faults(words[1..]))
    ["disconnect", _, ..] => :disconnect(words[1..].map(name => @device(name)))
    ["connect", _, ..] => :connect(words[1..].map(name => @device(name)))
    ["crash", name] => :crash(@device(name))
    ["crash", name, "saving", kept] => :crash_while_saving(@device(name), parse_count(kept))
    ["restart", name] => :restart(@device(name))
    ["clock", name, error] => :set_clock(@device(name), parse_clock_error(error))
    else => fail invalid("`{words.join(" ")}` isn't a command")
  }
}

fn parse_choices(words: [Str]) -> Choices {
  // Each word is one step, and no other step is hidden in it.
  claim if succeeds {
    result.size == words.size
      and every step, choice in result { not step.has('=') and not choice.has('=') }
  }

  pairs = parse_pairs(words)
  for step, choice in pairs {
    if choice.has('=') { fail not_a_pair("{step}={choice}") }
  }

  pairs
}

fn parse_pairs(words: [Str]) -> Map<Text, Text> {
  var pairs = Map<Text, Text>()
  for word in words {
    (name, rest) = word.cut('=')
    value = rest else ""
    if name.is_empty() or value.is_empty() { fail not_a_pair(word) }
    if pairs.has(name) { fail invalid("{name} is given twice") }
    pairs[name] = value
  }

  pairs
}

fn not_a_pair(word: Str) -> Invalid { invalid("expected NAME=VALUE, and not {word}") }

fn parse_faults(words: [Str]) -> Faults {
  var faults = Faults {}
  for name, value in parse_pairs(words) {
    count = parse_count(value)
    match name {
      "loss" => faults.loss = Loss.of(count) else fail invalid("loss is from 0 to 99")
      "repeat" => faults.repeat = Percent.of(count) else fail invalid("repeat is from 0 to 100")
      "delay" => faults.delay = count
      else => fail invalid("expected loss, repeat or delay, and not {name}")
    }
  }

  faults
}

fn parse_count(word: Str) -> Size {
  if word.to_u64() is some(number) and Size.of(number) is some(count) { return count }
  fail invalid("expected a number from 0 to 2^56, and not {word}")
}

fn parse_clock_error(word: Str) -> i32 {
  if word.to_int() is some(number) and i32.of(number) is some(error) { return error }
  fail invalid("expected a number from -2^31 to 2^31 - 1, and not {word}")
}

// Writes a script as `parse` reads it.
pub fn write(script: Script) -> Text {
  var out = "seed {script.seed}\n"
  for role in Role.all {
    names = script.roster.keys().filter(name => script.roster[name] == role)
    if not names.is_empty() { out.add("{role.name}s {names.join(" ")}\n") }
  }

  for command in script.commands { out.add("{command_line(command)}\n") }
  out
}

fn command_line(command: Command) -> Text {
  match command {
    :act(name, action) => "{name}: {action_words(action)}"
    :incident(incident) => incident_line(incident)
    :show => "show"
    :tickets(name) => "tickets {name}"
  }
}

fn action_words(action: Action) -> Text {
  match action {
    :order(order) => "order {order.dish} at {order.station} {choices_text(order.choices)}"
    :change(id, choices) => "change {id} {choices_text(choices)}"
    :cancel(id) => "cancel {id}"
    :serve(id) => "serve {id}"
    :take_back(id) => "return {id}"
    :work(id, work) => "{work.name} {id}"
  }
}

fn incident_line(incident: Incident) -> Text {
  match incident {
    :wait(ticks) => "wait {ticks}"
    :sync => "sync"
    :faults(faults) => "wireless loss={faults.loss} repeat={faults.repeat} delay={faults.delay}"
    :disconnect(names) => "disconnect {names.join(" ")}"
    :connect(names) => "connect {names.join(" ")}"
    :crash(name) => "crash {name}"
    :crash_while_saving(name, kept) => "crash {name} saving {kept}"
    :restart(name) => "restart {name}"
    :set_clock(name, error) => "clock {name} {error}"
  }
}
