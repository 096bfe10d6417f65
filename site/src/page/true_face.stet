// What the notice shows while a patch is unbent.
import browser
import ../hunt/challenge { Challenge, Family }
import ./night
import ./photo { Photo }
import ./unbending

// In pixels. This is the notice's padding, and some dark sky.
const clearance = 24.0

fn keep_clear(panel: HTMLElement, challenge: Challenge) {
  await unbending.keep_above(challenge, () => panel.get_bounding_client_rect().top - clearance)
}

pub view TrueFace(challenge: Challenge) {
  live percent = (unbending.share * 100.0).round().to_int_clamped(0, 100)

  <div class="true-face" key={challenge.clump} on.mount={await keep_clear(element, challenge)}>
    <header>
      <h2 role="status">"Behind {night.name_of(challenge)}"</h2>
      <button class="small" autofocus on.click={unbending.bend_back()}>"Bend it back"</button>
    </header>
    <ul>
      for family in challenge.families key family.galaxy {
        <Portrait challenge={challenge} family={family}/>
      }
    </ul>
    <label>
      <span>"As we see it"</span>
      <input
        type="range"
        aria-label="Unbending"
        min="0"
        max="100"
        value={@percent}
        on.input={unbending.set_share(F64(value) / 100.0)}
      />
      <span>"As it really is"</span>
    </label>
  </div>
}

view Portrait(challenge: Challenge, family: Family) {
  live galaxy = night.field.sky.galaxies[family.galaxy]

  <li>
    <Photo
      center={@galaxy.center}
      span={2.8 * @galaxy.radius}
      unbent={night.logbook.unbend(challenge, 1.0)}
    />
    <p>
      <strong>"A {@galaxy.tint.name} {@galaxy.shape.noun}"</strong>
      <small>"Seen {family.images.size} times"</small>
      <small>"Magnified {family.magnification(@galaxy).to_fixed(0)}×"</small>
    </p>
  </li>
}
