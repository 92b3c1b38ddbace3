import unicode
import ./helpers { choices }

fn parse_line(line: Str) -> Command {
  parse("servers ann\nstations grill oven\n{line}").commands[0]
}

fn mistake_in(line: Str) -> Text {
  _ = parse_line(line) catch mistake {
    expect mistake.line_number == 3
    return mistake.message
  }

  "no mistake"
}

test "comments, blank lines and the lines that set up the kitchen" {
  expect parse("# Friday\r\n\n  seed 7\nservers\tann bo  # two\nstations grill\n") == Script {
    seed: 7,
    roster: Map.of_pairs<Text, Role>([("ann", :server), ("bo", :server), ("grill", :station)]),
  }
}

test "an order keeps its steps in the order they're written" {
  expect parse_line("ann: order crêpe at oven z=1 a=2") is :act("ann", :order(order))
    and (order.dish, order.station) == ("crêpe", "oven")
    and order.choices.keys() == ["z", "a"]
}

test parse_line {
  "ann: change bo-1 a=1 b=2" => :act("ann", :change("bo-1", choices("a=1 b=2")))
  "ann: cancel bo-1"         => :act("ann", :cancel("bo-1"))
  "ann: serve bo-1"          => :act("ann", :serve("bo-1"))
  "ann: return bo-1"         => :act("ann", :take_back("bo-1"))
  "oven: bin bo-1"           => :act("oven", :work("bo-1", :bin))
  "oven: drop bo-1"          => :act("oven", :work("bo-1", :drop))
  "wait 3"                   => :incident(:wait(3))
  "sync"                     => :incident(:sync)
  "wireless delay=2 loss=99" => :incident(:faults(Faults { loss: 99, repeat: 0, delay: 2 }))
  "wireless"                 => :incident(:faults(Faults { loss: 0, repeat: 0, delay: 0 }))
  "disconnect ann oven"      => :incident(:disconnect(["ann", "oven"]))
  "connect oven"             => :incident(:connect(["oven"]))
  "crash ann"                => :incident(:crash("ann"))
  "crash ann saving 0"       => :incident(:crash_while_saving("ann", 0))
  "restart ann"              => :incident(:restart("ann"))
  "clock ann -30"            => :incident(:set_clock("ann", -30))
  "show"                     => :show
  "tickets ann"              => :tickets("ann")
}

test mistake_in {
  "servers grill"              => "there's already a device named grill"
  "crash bo"                   => "no server or station named bo has been declared"
  "bo: cancel ann-1"           => "no server or station named bo has been declared"
  "ann: order soup at ann a=1" => "ann isn't a station"
  "ann: order soup at grill"   => "expected order DISH at STATION STEP=CHOICE..."
  "ann: change ann-1"          => "expected change TICKET STEP=CHOICE..."
  "ann: change ann-1 a="       => "expected NAME=VALUE, and not a="
  "ann: change ann-1 a==1"     => "expected NAME=VALUE, and not a==1"
  "ann: change ann-1 a=1 a=2"  => "a is given twice"
  "ann: serve"                 => "expected serve TICKET"
  "ann: return ann-1 ann-2"    => "expected return TICKET"
  "wireless loss=100"          => "loss is from 0 to 99"
  "wireless repeat=101"        => "repeat is from 0 to 100"
  "wireless fog=1"             => "expected loss, repeat or delay, and not fog"
  "wireless loss=1,delay=2"    => "expected a number from 0 to 2^56, and not 1,delay=2"
  "wait -1"                    => "expected a number from 0 to 2^56, and not -1"
  "clock ann 2147483648"       => "expected a number from -2^31 to 2^31 - 1, and not 2147483648"
  "seed x"                     => "a seed is a whole number"
  "sync now"                   => "`sync now` isn't a command"
  "servers b\u{1b}o"           => "it has a control character"
}

test "the message for an unknown action names them all" {
  line = each("ann:", "grill: burn ann-1", "grill: bin", "grill: drop", "grill: drop ann-1 ann-2")
  expect mistake_in(line)
    == "expected order or change, or cancel, serve, return, start, finish, bin or drop and a ticket"
}

test "every kind of line is written as it was read" {
  text = """
    seed 18446744073709551615
    servers ann bo
    stations grill
    wireless loss=1 repeat=2 delay=3
    ann: order burger at grill patty=rare cheese=none
    bo: change ann-1 cheese=swiss
    bo: cancel ann-1
    grill: finish ann-1
    grill: drop ann-1
    ann: serve ann-1
    bo: return ann-1
    disconnect ann bo
    connect ann
    crash bo
    crash ann saving 2
    restart bo
    clock bo -4
    wait 5
    sync
    tickets bo
    show

    """
  expect write(parse(text)) == text
}

// Reads these choices as an order's, and again as a change's. Returns none if they're refused.
fn read_choices(text: Str) -> Choices? {
  action = each("order soup at grill", "change ann-1")
  command = parse_line("ann: {action} {text}") catch _ { return none }
  match command {
    :act(_, :order(order)) => order.choices
    :act(_, :change(_, named)) => named
    else => panic("the line is an order or a change")
  }
}

// The first line of this text, up to any `#` that begins a word.
fn before_comment(text: Str) -> List<Char> {
  var kept = List<Char>()
  for c in text.chars {
    if c == '\n' or (c == '#' and (kept.last() else ' ').is_space()) { break }
    kept.push(c)
  }

  kept
}

test "each STEP=CHOICE is read as its own step, or the script is refused" (gaps: [Text; 2]) {
  text = "a=1{gaps[0]}{each("", "#", " #", "# ")}b=2{gaps[1]}c=3"
  found = read_choices(text) else return
  expect found.size == before_comment(text).count(c => c == '=')
}

test "every space separator parts words as a plain space does" {
  plain = " servers ann bo \nstations  grill\nann: order soup at grill a=1 b=2 #c=3\n \nwait 3 "
  spaces = List
    .filled_by(0x110000, code => code)
    .filter_map(code => Char.of(u32(code)))
    .filter(c => unicode.category(c) == :space_separator)
  expect spaces.has('\u{a0}') and spaces.has('\u{3000}')
  for space in spaces { expect parse(plain.replace(" ", "{space}")) == parse(plain) }
}

test "any other character that can be printed is kept in its step or choice" (drawn: Char) {
  c = each(drawn, ',', ';', '#', '\u{200b}', '\u{feff}', '\u{ff1d}')
  if c == '=' or c.is_unsafe_to_print() or unicode.category(c) == :space_separator { return }
  expect read_choices("a{c}b=1{c}2{c}") == Map.of_pairs<Text, Text>([("a{c}b", "1{c}2{c}")])
}

test "a `#` begins a comment at the start of a word, and nowhere else" {
  line = "ann: order soup at grill size=cup salt=none"
  for at in 0..=line.size {
    marked = "servers ann\nstations grill\n{line[..at]}#{line[at..]}"
    is_comment = at == 0 or line[at - 1] == ' '
    plain =
      "servers ann\nstations grill\n{line[..at]}{if is_comment { "" } else { "%{line[at..]}" }}"
    expect reading_of(marked).replace("#", "%") == reading_of(plain)
  }
}

fn reading_of(text: Str) -> Text {
  write(parse(text)) catch mistake { "line {mistake.line_number}: {mistake.message}" }
}

// Unicode's white space is a tab, a space separator, or something that ends a line.
fn ends_a_line(c: Char) -> Bool {
  c.is_space() and c != '\t' and unicode.category(c) != :space_separator
}

test "a comment never hides another line, and may hold anything else" {
  before = each("#", "# note", "sync # note")
  after = each("", "show", "show\n", "\r\n")
  for code in 0..=0x3000 {
    c = Char.of(u32(code)) else panic("surrogates come later")
    if c == '\n' { continue }
    expect reading_of("{before}{c}{after}")
      == if ends_a_line(c) { "line 1: it has a control character" } else { reading_of(before) }
  }
}

test "a script's lines are all read, or it's refused, however they end" (drawn: [u8; 4]) {
  ends = ["\n", "\r\n", "\r", "\r\r\n", "\u{b}", "\u{c}", "\u{85}", "\u{2028}", "\u{2029}"]
  lines = ["# lunch", "servers ann", "sync # now", "show"]
  text = List.filled_by(4, at => "{lines[at]}{ends[drawn[at] % 9]}").join("")
  expect reading_of(text)
    == if drawn.find_where(end => end % 9 > 1) is some(at) {
      "line {at + 1}: it has a control character"
    } else {
      "seed 1\nservers ann\nsync\nshow\n"
    }
}
