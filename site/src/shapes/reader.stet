// Judges how a shape would be read at a glance. It blurs the shape into a coarse impression of
// where its ink lies and which way it runs, and compares that with every form in the alphabet.
import math { pi }
import ../rules/design { Pair }
import ../rules/words { Letter }
import ./alphabet
import ./geometry { Point, Span, Stroke, points_per_stroke }

const columns = 5
const rows = 9
const directions = 4

// Ascenders, descenders and the tops of letters tell a reader the most.
const row_importance = [1.5, 1.5, 1.2, 1.1, 1.0, 0.9, 0.9, 1.3, 1.3]

// A level of ink for each row, column and direction. Bytes keep the page's download small.
pub type Impression { levels: List<u8> }

pub fn Impression.of(strokes: [Stroke]) -> Impression {
  ink = measure_ink(strokes)
  levels =
    List.filled_by(ink.size, i => ink[i].pow(0.6) * row_importance[i / (columns * directions)])

  // A letter with a lot of ink shouldn't seem further from all the others just for that.
  var energy = 0.0
  for level in levels { energy += level * level }
  scale = 45.0 / energy.pow(0.3)
  Impression { levels: levels.map(level => u8((level * scale).round().to_int_clamped(0, 255))) }
}

fn measure_ink(strokes: [Stroke]) -> List<F64> {
  span = Span.of(strokes)

  // A wide shape gets wider columns, though not so much that an m would pass for an n.
  column_width = 7.2 + 0.18 * span.width()
  var ink = List.filled(rows * columns * directions, 0.0)
  for stroke in strokes {
    boldness = stroke.weight.pow(0.6) * if stroke.is_dot() { 6.0 } else { 1.0 }
    for i in 1..points_per_stroke {
      (from, to) = (stroke.points[i - 1], stroke.points[i])
      middle = from.toward(to, 0.5)
      cell = Point { x: (middle.x - span.middle()) / column_width + 2.0, y: middle.y / 24.0 + 4.0 }
      direction = ((to.y - from.y).atan2(to.x - from.x) / pi * F64(directions)) + F64(directions)
      spread(edit ink, cell, direction, from.distance(to) * boldness)
    }
  }

  ink
}

// Shares some ink among the nearest rows, columns and directions.
fn spread(edit ink: [F64], cell: Point, direction: F64, amount: F64) {
  for (row, row_share) in neighbors(cell.y.clamp(0.0, F64(rows) - 1.001)) {
    for (column, column_share) in neighbors(cell.x.clamp(0.0, F64(columns) - 1.001)) {
      for (turn, turn_share) in neighbors(direction) {
        at = (row * columns + column) * directions + turn % directions
        ink[at] += amount * row_share * column_share * turn_share
      }
    }
  }
}

// The whole numbers on each side of a position, with a larger share for the nearer.
fn neighbors(position: F64) -> [(Int, F64); 2] {
  below = position.floor()
  index = below.to_int() else panic("a shape's points are finite")
  [(index, 1.0 - (position - below)), (index + 1, position - below)]
}

// This is 0 for the same shape, and about 60 for two unrelated letters.
pub fn Impression.difference(self, other: Impression) -> F64 {
  var total = 0
  for i, level in @levels {
    gap = Int(level) - Int(other.levels[i])
    total += gap * gap
  }

  F64(total).sqrt() / 2.0
}

const known_forms: List<(Letter, Impression)> =
  alphabet.forms.map(form => (form.letter, Impression.of(form.strokes)))

pub data Reading {
  // This runs from 0, for a letter that's beyond doubt, to 100.
  doubt: F64,
  // Another letter, if the shape looks more like that than like the one that's meant.
  mistaken_for: Letter?,
}

pub fn Reading.is_misread(self) -> Bool { @mistaken_for is not none }

// How much of its meter a reading fills, in whole percents.
pub fn Reading.meter_length(self) -> Int { 100 - @doubt.round().to_int_clamped(0, 100) }

pub data Readings { upright: Reading, turned: Reading }

// The meters, the captions, Balance and the strains all come from this, so they can't disagree.
pub fn read_both_ways(pair: Pair, shape: [Stroke]) -> Readings {
  Readings {
    upright: read_as(pair.upright, shape),
    turned: read_as(pair.turned, geometry.turn(shape)),
  }
}

// A rival letter starts to distract when it's this close to being the better match.
const safe_lead = 8.0

fn read_as(intended: Letter, strokes: [Stroke]) -> Reading {
  impression = Impression.of(strokes)
  var own = F64.infinity(), rival = intended, rival_difference = F64.infinity()
  for (letter, known) in known_forms {
    difference = impression.difference(known)
    if letter == intended {
      own = min(own, difference)
    } else if difference < rival_difference {
      (rival, rival_difference) = (letter, difference)
    }
  }

  distraction = (own + safe_lead - rival_difference).clamp(0.0, own)
  Reading {
    doubt: min(1.2 * own + 2.0 * distraction, 100.0),
    mistaken_for: if rival_difference < own { rival } else { none },
  }
}
