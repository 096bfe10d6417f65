// Plays all 9,999 fields by their hints, which takes some eight minutes on four cores. Run it after
// a change to the layout, or to how images are found:
//
//     stet build slow/every_field.stet -o tmp/fields && tmp/fields
import parallel
import /site/src/hunt/field { Field }
import /site/src/hunt/hint
import /site/src/hunt/image { Image, image_along }
import /site/src/hunt/logbook { Link, Logbook }
import /site/src/hunt/records { last_field }
import /site/src/optics/telescope { Aim, Telescope }
import /site/src/sky/geometry { Point }

data Outcome { number: Int, challenges: Size, starts_at_a_challenge: Bool, is_solved: Bool }

// A stargazer clicks on a whole pixel.
fn click_on(field: Field, telescope: Telescope, hinted: Image) -> Image? {
  middle = telescope.to_screen(hinted.heart)
  image_along(field.sky, telescope.to_sky(Point { x: middle.x.round(), y: middle.y.round() }))
}

// Starts with the images linked in separate pairs. The screen is square, and moves to each hint as
// a small phone's does, which must not keep putting the twins out of view.
fn finishes_from_pairs(field: Field) -> Bool {
  var book = Logbook(), held: Image? = none
  for family in field.challenges.flat_map(challenge => challenge.families) {
    for pair in family.images.chunks(2) {
      if pair is [first, second] { book.enter(Link { first, second }) }
    }
  }

  var telescope = Telescope { aim: Aim(Point {}, 1.0), size: Point { x: 320.0, y: 320.0 } }
  for _ in 0..200 {
    match hint.next(field, book, telescope, held) else return true {
      :visit(challenge) => {
        held = none
        telescope.aim = telescope.framing_clump(field.sky.lens.clumps[challenge.clump])
      }
      :look_at(second) => {
        telescope.aim = Aim(second.heart, telescope.aim.scale)
        if held is some(first) { book.enter(Link { first, second }) }
        held = second
      }
    }
  }

  false
}

fn play(number: Int) -> Outcome {
  field = Field.of(number)
  var telescope = Telescope { aim: Aim(Point {}, 1.0), size: Point { x: 1200.0, y: 800.0 } }
  var book = Logbook(), held: Image? = none
  for _ in 0..200 {
    match hint.next(field, book, telescope, held) else break {
      :visit(challenge) =>
        telescope.aim = telescope.framing_clump(field.sky.lens.clumps[challenge.clump])
      :look_at(image) => {
        if click_on(field, telescope, image) != image { break }
        if held.take() is some(first) {
          book.enter(Link { first, second: image })
        } else {
          held = image
        }
      }
    }
  }

  Outcome {
    number,
    challenges: field.challenges.size,
    starts_at_a_challenge: field.challenges.first()?.clump == 0,
    is_solved: field.challenges.all(challenge => book.has_solved(challenge))
      and finishes_from_pairs(field),
  }
}

fn main() -> u8 {
  outcomes = parallel.filled_by(last_field, i => play(i + 1))
  for size in 0..=15 {
    count = outcomes.count(it => it.challenges == size)
    if count > 0 { Console.print("{count} fields have {size} challenges") }
  }

  failed = outcomes.filter(it => not (it.is_solved and it.starts_at_a_challenge))
  for it in failed {
    Console.print(
      "field {it.number}: solved {it.is_solved}, first ring set {it.starts_at_a_challenge}"
    )
  }

  if failed.is_empty() { 0 } else { 1 }
}
