// Taking a solved patch's mass away, to see what's really behind it.
import ../hunt/challenge { Challenge }
import ../optics/telescope { Aim }
import ../sky/geometry { Point }
import ../sky/noise { ease, mix }
import ./animation
import ./night
import ./pointing

pub var challenge: Challenge? = none

// How much of its mass has gone, from 0 to 1.
pub var share = 0.0

// What the picture should show. The logbook only allows it for a solved patch.
pub live unbent = if @challenge is some(it) { night.logbook.unbend(it, @share) } else { none }

pub live clump = @challenge.map(it => night.clump_of(it))

pub fn begin(challenge: Challenge) {
  end()
  approach(challenge)
}

// The panel opens, and the light starts to move, once the telescope is there.
action approach(challenge: Challenge) {
  restart if running

  pointing.fly_to(framing(challenge))
  await until not pointing.fly_to.running
  @challenge = challenge
  glide_to(1.0, 3s)
}

fn framing(challenge: Challenge) -> Aim {
  masses = night.clump_of(challenge)
  pointing.telescope.framing(masses.center, 2.0 * masses.strength())
}

// The usual framing, moved if need be so that the true galaxies are above a row of the screen.
fn framing_above(challenge: Challenge, row: F64) -> Aim {
  usual = framing(challenge)
  room = (row - pointing.telescope.size.y / 2.0) / usual.scale
  var center = copy usual.center
  for family in challenge.families {
    galaxy = night.field.sky.galaxies[family.galaxy]
    center.y = max(center.y, galaxy.center.y + galaxy.radius - room)
  }

  Aim(center, usual.scale)
}

// Keeps the true galaxies above a panel as it opens, and whenever the window changes size.
pub fn keep_above(challenge: Challenge, top_row: fn() -> F64) {
  lifted = framing_above(challenge, top_row())
  if lifted != framing(challenge) { pointing.fly_to(lifted, time: 500ms) }
  await pointing.reframe_on_resize(() => framing_above(challenge, top_row()), time: 500ms)
}

// Lets the mass back in, and then stops unbending.
pub fn bend_back() {
  approach.stop()
  glide_to(0.0, 900ms)
}

action glide_to(target: F64, time: Duration) {
  restart if running

  start = @share
  await animation.play(time, gone => @share = mix(start, target, ease(gone)))
  if target == 0.0 { @challenge = none }
}

pub live is_moving = approach.running or glide_to.running

pub fn set_share(new_share: F64) {
  glide_to.stop()
  @share = new_share
}

// Stops at once, even if the telescope is still on its way there.
pub fn end() {
  approach.stop()
  set_share(0.0)
  @challenge = none
}

// Whether the sky at this place may look different for the unbending.
pub fn alters(place: Point) -> Bool {
  @clump is some(masses) and masses.center.distance_to(place) < masses.reach
}

task end_when_left_behind {
  run while @clump is some(masses) and not pointing.telescope.can_see(masses.center, masses.reach)

  end()
}

// The logbook can lose links, as when the site's storage is cleared.
task end_when_unsolved {
  run while @challenge is some(it) and not night.logbook.has_solved(it)

  end()
}
