// Reads and writes drafts as text. README.md describes the notation.
import unicode
import ./draft { Draft, Place, Shaft, no_shaft }
import ./treadles/tie_up_and_treadling { Press }

// Stands for an end that's on no shaft, or a pick or a treadle that lifts none.
const nothing = "-"

// Only a threading can have this, in either case.
const floating_selvage = "f"

const ends_per_line = 20

type Repeats = Int where 1 <= it <= 9999

// Shafts or treadles that are used together, as in 1+3. Both are numbered from 1.
type Numbers = Set<Shaft>

pub type Problem =
  | unknown_heading
  | bad_end(Text)
  | bad_numbers(Text)
  | bad_repeat(Text)
  | untied_treadle(Int)
  | two_plans
  | no_ends
  | no_picks

// A problem has no line if it's about the whole draft.
pub data BadDraft { line: Int?, problem: Problem }

pub fn BadDraft.message(self) -> Text {
  reason = match @problem {
    :unknown_heading => "expected threading:, liftplan:, tieup: or treadling:"
    :bad_end(word) =>
      "expected one shaft from 1 up, - for none, or f for a floating selvage, but found '{word}'"
    :bad_numbers(word) => "expected numbers from 1 up, as in 1+3, or - for none, but found '{word}'"
    :bad_repeat(word) =>
      "expected a repeat from x1 to x9999 after what it repeats, but found '{word}'"
    :untied_treadle(treadle) => "treadle {treadle} isn't in the tieup"
    :two_plans => "give either a liftplan, or a tieup and a treadling, but not both"
    :no_ends => "the draft has no threading"
    :no_picks => "the draft has no liftplan or treadling"
  }

  if @line is some(line) { "line {line}: {reason}" } else { reason }
}

fn parse_number(word: Str) -> Shaft? { Shaft.of(try word.parse_digits(10)) }

fn parse_end(word: Str) -> Place {
  if word == nothing { return no_shaft }
  parse_number(word) else fail Problem.bad_end(word)
}

fn parse_numbers(word: Str) -> Numbers {
  if word == nothing { return Set() }
  Set.of(word.split('+').map(part => parse_number(part) else fail Problem.bad_numbers(word)))
}

// Returns a line's words, repeated as often as a last word such as x10 says.
fn repeated_words(text: Str) -> List<Str> {
  var words = text.words().list()
  last = words.last() else return words
  digits = last.strip_prefix("x") else return words
  _ = words.pop()

  count = digits.parse_digits(10) else fail Problem.bad_repeat(last)
  repeats = Repeats.of(count) else fail Problem.bad_repeat(last)
  if words.is_empty() { fail Problem.bad_repeat(last) }

  var repeated = List<Str>()
  for _ in 0..repeats { repeated.extend(words) }
  repeated
}

// A pick of a treadling. It keeps its line, since the tie-up that it needs may come later.
data Step { line: Int, treadles: Numbers }

// What the lines so far have given under each heading.
type Sections {
  threading: List<Place> = [],
  floating: Set<Size> = Set(),
  lift_plan: List<Numbers> = [],
  tie_up: List<Numbers> = [],
  treadling: List<Step> = [],
}

fn Sections.add_end(edit self, word: Str) {
  if word.equals_no_case_ascii(floating_selvage) {
    @floating.add(@threading.size)
    @threading.push(no_shaft)
  } else {
    @threading.push(parse_end(word))
  }
}

fn Sections.add_line(edit self, line: Int, text: Str) {
  (content, _) = text.cut('#')
  if content.is_blank() { return }
  (heading, some(rest)) = content.cut(':') else fail Problem.unknown_heading

  match heading.trim().lower_ascii() {
    "threading" => for word in repeated_words(rest) { @add_end(word) }
    "liftplan" => @lift_plan += repeated_words(rest).map(word => parse_numbers(word))
    "tieup" => @tie_up += repeated_words(rest).map(word => parse_numbers(word))
    "treadling" =>
      @treadling += repeated_words(rest).map(word => Step { line, treadles: parse_numbers(word) })
    else => fail Problem.unknown_heading
  }

  has_treadles = not @tie_up.is_empty() or not @treadling.is_empty()
  if has_treadles and not @lift_plan.is_empty() { fail Problem.two_plans }
}

// Returns every shaft that's tied to one of the step's treadles.
fn Step.lift(self, tie_up: [Numbers]) -> Set<Shaft> {
  var lift = Set<Shaft>()
  for treadle in @treadles {
    shafts = tie_up.get(treadle - 1)
      else fail BadDraft { line: @line, problem: :untied_treadle(treadle) }
    lift.add_all(shafts)
  }

  lift
}

// Ends every line with a line feed. Any other ending would let a comment swallow the next line.
fn with_line_feeds(text: Str) -> Text {
  var plain = text.replace("\r\n", "\n")
  for ending in "\r\u{b}\u{c}\u{85}\u{2028}\u{2029}".chars {
    plain = plain.replace("{ending}", "\n")
  }

  plain
}

pub fn parse(text: Str) -> Draft {
  var sections = Sections {}

  // Some editors begin a file with a byte-order mark.
  for index, content in with_line_feeds(text.trim_prefix("\u{feff}")).lines() {
    line = index + 1
    sections.add_line(line, content) catch problem { fail BadDraft { line, problem } }
  }

  lifts = if sections.treadling.is_empty() {
    sections.lift_plan
  } else {
    sections.treadling.map(step => step.lift(sections.tie_up))
  }

  if sections.threading.is_empty() { fail BadDraft { line: none, problem: :no_ends } }
  if lifts.is_empty() { fail BadDraft { line: none, problem: :no_picks } }
  Draft { threading: sections.threading, lifts, floating: sections.floating }
}

// Writes the threading a few ends to a line, in columns, with a comment that says which they are.
pub fn write_threading(draft: Draft) -> Text {
  var words =
    draft.threading.map(place => if place == no_shaft { Text(nothing) } else { "{place}" })
  for end in draft.floating { words[end] = floating_selvage }
  width = words.map(word => word.size).max() else return ""

  var rows = List<List<Text>>()
  for first in 0..words.size by ends_per_line {
    last = min(first + ends_per_line, words.size)
    shafts = words[first..last].map(word => word.pad_start(width)).join(" ")
    ends = if last == first + 1 { "end {last}" } else { "ends {first + 1} to {last}" }
    rows.push(["threading: {shafts}", "# {ends}"])
  }

  unicode.format_table(rows, [:left, :left])
}

// Writes a line for each pick or treadle, with a comment that says which it is.
fn write_numbers(heading: Str, noun: Str, lines: [Numbers]) -> Text {
  var rows = List<List<Text>>()
  for index, numbers in lines {
    word = numbers.keys().sorted().map(number => "{number}").join("+")
    rows.push([
      "{heading}: {if numbers.is_empty() { nothing } else { word }}",
      "# {noun} {index + 1}",
    ])
  }

  unicode.format_table(rows, [:left, :left])
}

pub fn write_lift_plan(lifts: [Set<Shaft>]) -> Text { write_numbers("liftplan", "pick", lifts) }

pub fn write_tie_up(tie_up: [Set<Shaft>]) -> Text { write_numbers("tieup", "treadle", tie_up) }

pub fn write_treadling(presses: [Press]) -> Text {
  lines = presses.map(press => Set.of(press.map(treadle => Shaft(treadle + 1))))
  write_numbers("treadling", "pick", lines)
}
