import random
import ./draft { Place }
import ./made_up { Sketch, draft_of }

fn random_cloth(seed: u64, ends: Size, picks: Size) -> Drawdown {
  var rng = random.new(seed)
  List.filled_by(picks, _ => List.filled_by(ends, _ => rng.chance(0.5)))
}

// Lays a picture's panels side by side again, and checks the labels that she finds her place by.
fn read_picture(text: Str, picks: Size) -> Drawdown {
  lines = text.lines().filter(line => not line.is_empty())
  expect lines[0] == "Cloth, with █ where the warp is on top and · where the weft is"

  var cloth: Drawdown = List.filled(picks, List<Bool>())
  has_headings = lines.size > picks + 1
  for panel in lines[1..].chunks(picks + Int(has_headings)) {
    ends_before = cloth[0].size
    rows = panel.last_items(picks)
    for pick, row in rows {
      words = row.words().list()
      marks = words[1].char_list()
      expect words.size == 2 and words[0] == "{pick + 1}"
      expect marks.size <= 60 and marks.all(mark => mark is '█' | '·')
      expect row.char_count() == rows[0].char_count()  // An end runs straight down the page.
      cloth[pick] += marks.map(mark => mark == '█')
    }

    if has_headings {
      expect panel[0] == "Ends {ends_before + 1} to {cloth[0].size}"
    }
  }

  cloth
}

type Width = Int where 1 <= it <= 200
type Length = Int where 1 <= it <= 12

test "the panels join up into the whole cloth" (seed: u64, ends: Width, picks: Length) {
  cloth = random_cloth(seed, ends, picks)
  expect read_picture(picture(cloth, ends, Set()), picks) == cloth
}

test "the right selvage is drawn, wherever in a panel it falls" {
  ends = each(1, 59, 60, 61, 119, 120, 121, 181)
  cloth: Drawdown = [List.filled_by(ends, end => end == ends - 1)]
  expect read_picture(picture(cloth, ends, Set()), 1) == cloth
}

test "the table has a row for an empty shaft in a short gap" {
  expect heddles_needed(draft_of([4, 0, 1, 4, 2, 4, 1], [])) == """
    Shaft  Heddles needed
        1               2
        2               1
        3               0
        4               3

    """
}

test "the table counts the ends on each shaft" (sketch: Sketch) {
  draft = sketch.draft()
  rows = heddles_needed(draft).lines()[1..].map(row => row.words().list().join(" "))
  expect rows == List.filled_by(
    draft.threading.max() else 0,
    at => "{at + 1} {draft.threading.count(place => place == at + 1)}",
  )
}

test "the table leaves out just the runs of more than 100 empty shafts" (seed: u64) {
  var rng = random.new(seed)
  gaps: List<Int> = [0, 1, 99, 100, 101, 102, 5_000_000_000, 1 << 60]
  var places = List<Place>(), expected = List<Text>(), shaft = 0
  for _ in 0..rng.between(1, 6) {
    (gap, ends) = (gaps[rng.below(gaps.size)], rng.between(1, 3))
    if gap <= 100 { expected += List.filled_by(gap, at => "{shaft + at + 1} 0") }
    shaft += gap + 1
    expected.push("{shaft} {ends}")
    places.grow_by(ends, shaft)
  }

  rng.shuffle(edit places)
  rows = heddles_needed(draft_of(places, [])).lines()[1..].map(row => row.words().list().join(" "))
  expect rows == expected
}

test "the highest shaft that there can be has its row" {
  expect heddles_needed(draft_of([Int.max_value()], [])).lines()[1..]
    == ["9223372036854775807               1"]
}

test "the note about loose ends is only there if an end is loose" {
  place: Place = each(0, 1)
  expect threading(draft_of([1, place], [])).contains("never rises") == (place == 0)
}

fn verdict_on(loom: Loom, original: Draft) -> Text {
  verdict(original, loom, loom.fit(original, loom.prepare(original)))
}

test "the headline counts the shafts that have ends, and not the gaps between them" {
  original = draft_of([1, 2, 3, 4, 5, 5, 5], [[1, 2], [3, 4, 5]])
  loom = Loom { shafts: 8, heddles: :by_shaft([0, 2, 0, 2, 0, 2, 0, 2]) }
  expect verdict_on(loom, original) == """
    It fits, on 4 shafts: 2 for the cloth, and 2 more to have enough heddles.
    The original uses 5 shafts, and your loom has 8.

    """

  wider = Loom { shafts: 4, heddles: :by_shaft([0, 3, 2, 2]) }
  expect verdict_on(wider, original)
    .starts_with("It fits, on 3 shafts: 2 for the cloth, and 1 more to have enough heddles.\n")

  roomy = Loom { shafts: 3, heddles: :by_shaft([0, 9, 9]) }
  expect verdict_on(roomy, original).starts_with("It fits, on 2 shafts.\n")
}
