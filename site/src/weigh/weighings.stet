// The recorded trials, as they're kept between visits. Only a trial's settings are saved, and they
// are judged again as they're read back, so nothing in storage can pass for a weighing.
import json { Json }
import ../hunt/challenge { Challenge }
import ../hunt/logbook { Logbook }
import ../hunt/records { FieldNumber }
import ../sky/geometry { Point }
import ../sky/lens { Mass }
import ../sky/sky { Sky }
import ./fit { is_fit, judge, true_mass }
import ./trial { Trial }

// These have no limits, so a value that's out of range is judged false, and isn't taken for damage.
pub data Settings { x: F64, y: F64, strength: F64, flattening: F64, direction: F64 }
Settings is Json

pub data Weighing { field: Int, clump: Int, trial: Settings }
Weighing is Json

pub data Weighings { entries: List<Weighing> = [] }
pub Weighings is Json { is_saved = true }

fn settings_of(trial: Trial) -> Settings {
  Settings {
    x: trial.value(:x),
    y: trial.value(:y),
    strength: trial.value(:strength),
    flattening: trial.value(:flattening),
    direction: trial.value(:direction),
  }
}

// Returns none unless every value is an allowed one.
fn Settings.trial(self) -> Trial? {
  nearest = Trial(Point { x: @x, y: @y }, @strength, @flattening, @direction)
  if settings_of(nearest) == self { nearest } else { none }
}

proof fn reads_back(trial: Trial) { claim settings_of(trial).trial() == trial }

fn Weighing.is_of(self, field: Int, clump: Int) -> Bool { @field == field and @clump == clump }

// A patch's saved trial, whether or not it fits.
pub fn Weighings.trial_for(self, field: FieldNumber, clump: Size) -> Trial? {
  (try @entries.last_where(it => it.is_of(field, clump))).trial.trial()
}

// Saves a trial in place of the patch's earlier one, unless it doesn't fit.
pub fn Weighings.record(
  edit self,
  field: FieldNumber,
  sky: Sky,
  challenge: Challenge,
  trial: Trial,
) {
  claim if not is_fit(sky, challenge, trial) { identical(self, old self) }
  claim if is_fit(sky, challenge, trial) { @trial_for(field, challenge.clump) == trial }

  // No other patch's trial is lost or changed, in any field.
  claim identical(
    @entries.filter(it => not it.is_of(field, challenge.clump)),
    (old @entries).filter(it => not it.is_of(field, challenge.clump)),
  )

  if judge(sky, challenge, trial) != :fits { return }
  proof reads_back(trial)
  @entries.retain(it => not it.is_of(field, challenge.clump))
  @entries.push(Weighing { field, clump: challenge.clump, trial: settings_of(trial) })
}

// The page shows a true weight or outline only from one of these.
pub type Weighed { pub readonly trial: Trial, pub readonly truth: Mass }

pub fn Weighings.weighed(
  self,
  field: FieldNumber,
  sky: Sky,
  book: Logbook,
  challenge: Challenge,
) -> Weighed? {
  spec saved = @trial_for(field, challenge.clump)
  claim (result is not none)
    == (book.has_solved(challenge) and saved is some(trial) and is_fit(sky, challenge, trial))
  claim if result is some(it) {
    saved == it.trial and identical(it.truth, true_mass(sky, challenge))
  }

  trial = try @trial_for(field, challenge.clump)
  if not book.has_solved(challenge) or judge(sky, challenge, trial) != :fits { return none }
  Weighed { trial, truth: true_mass(sky, challenge) }
}
