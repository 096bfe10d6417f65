// Solves and weighs all 9,999 fields by their hints, which takes some 20 minutes on four cores.
// Run it after a change to the layout, or to how images are found or trials are judged:
//
//     stet build slow/every_field.stet -o tmp/fields && tmp/fields
import parallel
import /site/src/hunt/challenge { Challenge }
import /site/src/hunt/field { Field }
import /site/src/hunt/hint
import /site/src/hunt/logbook { Link, Logbook }
import /site/src/hunt/records { last_field }
import /site/src/images/image { Image }
import /site/src/images/picking { image_along }
import /site/src/images/rays
import /site/src/optics/telescope { Aim, Telescope }
import /site/src/sky/geometry { Point }
import /site/src/weigh/advice { advise }
import /site/src/weigh/fit
import /site/src/weigh/outline
import /site/src/weigh/trial { Trial }

data Outcome {
  number: Int,
  challenges: Size,
  starts_at_a_challenge: Bool,
  is_solved: Bool,
  is_weighed: Bool,
  worst_miss: F64,
}

// A stargazer clicks on a whole pixel.
fn click_on(field: Field, telescope: Telescope, hinted: Image) -> Image? {
  middle = telescope.to_screen(hinted.heart)
  image_along(field.sky, telescope.to_sky(Point { x: middle.x.round(), y: middle.y.round() }))
}

// Starts with the images linked in separate pairs. The screen is square, and moves to each hint as
// a small phone's does, which must not keep putting the twins out of view.
fn finishes_from_pairs(field: Field) -> Bool {
  var book = Logbook(), held: Image? = none
  for family in field.challenges.flat_map(challenge => challenge.families) {
    for pair in family.images.chunks(2) {
      if pair is [first, second] { book.enter(Link { first, second }) }
    }
  }

  var telescope = Telescope { aim: Aim(Point {}, 1.0), size: Point { x: 320.0, y: 320.0 } }
  for _ in 0..200 {
    match hint.next(field, book, telescope, held) else return true {
      :visit(challenge) => {
        held = none
        telescope.aim = telescope.framing_clump(field.sky.lens.clumps[challenge.clump])
      }
      :look_at(second) => {
        telescope.aim = Aim(second.heart, telescope.aim.scale)
        if held is some(first) { book.enter(Link { first, second }) }
        held = second
      }
    }
  }

  false
}

fn is_weighed_by_hints(field: Field, challenge: Challenge) -> Bool {
  var trial = fit.first_trial(challenge)
  for _ in 0..250 {
    match advise(field.sky, challenge, edit trial) {
      :record => return true
      :heavier => trial.set(:strength, trial.value(:strength) + 0.1)
      :lighter => trial.set(:strength, trial.value(:strength) - 0.1)
      :center | :flattening | :direction => {}
    }
  }

  false
}

// From any start, hints lead to the trial that's nearest the truth, so that one has to fit.
fn best_trial(field: Field, challenge: Challenge) -> Trial {
  Trial.nearest_to(fit.true_mass(field.sky, challenge))
}

// Whether the faces of its galaxies are only seen in the circle that's kept clear of the panel.
fn is_framed(field: Field, challenge: Challenge) -> Bool {
  (center, room) =
    (field.sky.lens.clumps[challenge.clump].center, outline.room_for(field.sky, challenge))
  hits = challenge.families.flat_map(family => rays.hits_on(field.sky, family.galaxy))
  hits.all(hit => hit.out >= 1.0 or hit.ray.distance_to(center) < room)
}

fn play(number: Int) -> Outcome {
  field = Field.of(number)
  var telescope = Telescope { aim: Aim(Point {}, 1.0), size: Point { x: 1200.0, y: 800.0 } }
  var book = Logbook(), held: Image? = none
  for _ in 0..200 {
    match hint.next(field, book, telescope, held) else break {
      :visit(challenge) =>
        telescope.aim = telescope.framing_clump(field.sky.lens.clumps[challenge.clump])
      :look_at(image) => {
        if click_on(field, telescope, image) != image { break }
        if held.take() is some(first) {
          book.enter(Link { first, second: image })
        } else {
          held = image
        }
      }
    }
  }

  Outcome {
    number,
    challenges: field.challenges.size,
    starts_at_a_challenge: field.challenges.first()?.clump == 0,
    is_solved: field.challenges.all(challenge => book.has_solved(challenge))
      and finishes_from_pairs(field),
    is_weighed: field.challenges.all(
      challenge => is_weighed_by_hints(field, challenge)
        and is_framed(field, challenge)
        and fit.judge(field.sky, challenge, best_trial(field, challenge)) == :fits
    ),
    worst_miss: field.challenges
        .map(
          challenge => fit.miss(fit.dots(field.sky, challenge, best_trial(field, challenge).mass()))
        )
        .max()
      else 0.0,
  }
}

fn main() -> u8 {
  outcomes = parallel.filled_by(last_field, i => play(i + 1))
  for size in 0..=15 {
    count = outcomes.count(it => it.challenges == size)
    if count > 0 { Console.print("{count} fields have {size} challenges") }
  }

  if outcomes.max_by(it => it.worst_miss) is some(it) {
    Console.print(
      "the best trials miss by at most {it.worst_miss.to_fixed(2)}, in field {it.number}"
    )
  }

  failed = outcomes.filter(it => not (it.is_solved and it.is_weighed and it.starts_at_a_challenge))
  for it in failed {
    Console.print(
      "field {it.number}: solved {it.is_solved}, weighed {it.is_weighed}, first ring set {it.starts_at_a_challenge}"
    )
  }

  if failed.is_empty() { 0 } else { 1 }
}
