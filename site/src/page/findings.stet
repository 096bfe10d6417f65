// The logbook's list of the patches that the stargazer has come upon.
import ../hunt/challenge { Challenge }
import ../weigh/trial { weight_of }
import ./activities
import ./fields { FieldPicker }
import ./night
import ./photo { Photo }
import ./pointing
import ./saves

pub view Damage() {
  if saves.has_found_damage {
    <p class="damage" role="alert">"Some saved work couldn’t be read"</p>
  }
}

pub view Progress() {
  live total = night.field.challenges.size

  <div class="progress">
    <p>
      "{night.solved_count} of {@total} patches solved"
      if night.weighed_count > 0 { ", " <span>"{night.weighed_count} weighed"</span> }
    </p>
    <FieldPicker/>
    <progress aria-label="Patches solved" max={@total} value={night.solved_count}></progress>
  </div>
}

pub view Findings() {
  <section class="findings" aria-label="Logbook">
    if night.found.is_empty() {
      <p class="lead">
        "Heavy things bend passing light, so one distant galaxy can show up in several places. "
        "Link its images, and the invisible mass in front of it comes to light."
      </p>
    }
    <ul>
      for challenge in night.found key challenge.clump { <Finding challenge={challenge}/> }
    </ul>
  </section>
}

view Finding(challenge: Challenge) {
  live clump = night.clump_of(challenge)
  live total = challenge.images().size
  live linked = @total - night.logbook.missing(challenge).size
  live to_go = night.logbook.links_to_go(challenge)

  <li class.solved={night.logbook.has_solved(challenge)}>
    <button class="plain" on.click={pointing.visit(@clump)}>
      <Photo center={@clump.center} span={3.6 * @clump.strength()}/>
      <span>
        <strong>{night.name_of(challenge)}</strong>
        <small>
          "{@linked} of {@total} images linked"
          if @linked == @total and @to_go > 0 { ", {@to_go.with_noun("link", "links")} to go" }
        </small>
        if night.weighed(challenge) is some(it) {
          <small>
            "Weighed {weight_of(it.trial.mass()).to_fixed(1)} trillion suns "
            <span class="truth">"(truly {weight_of(it.truth).to_fixed(1)})"</span>
          </small>
        }
      </span>
    </button>
    if night.logbook.has_solved(challenge) {
      <div class="offers">
        <button
          class="small ghost"
          aria-label="Unbend {night.name_of(challenge)}"
          on.click={activities.unbend(challenge)}
        >
          "Unbend"
        </button>
        <button
          class="small ghost"
          aria-label="Weigh {night.name_of(challenge)}"
          on.click={activities.weigh(challenge)}
        >
          "Weigh"
        </button>
      </div>
    }
  </li>
}
