// A telescope over a deep field of galaxies, some of which are bent by hidden masses.
import icons { Icon }
import site
import extra/zoomable/buttons
import ./optics/telescope { most_scale }
import ./page/chart { Chart }
import ./page/eyepiece { Eyepiece }
import ./page/fields { Onward }
import ./page/findings { Findings, Progress }
import ./page/marking
import ./page/night
import ./page/notice { Notice }
import ./page/pointing

const config = site.Config { base: "./", wasm: ["site/src/optics/camera"] }

view Page() {
  live scale = pointing.telescope.aim.scale

  <div class="observatory dark">
    <main>
      <Eyepiece/>
      <Notice/>
      <div class="tools">
        <button disabled={night.is_complete} on.click={marking.ask_for_hint()}><Icon name={icons.lightbulb}/>"Hint"</button>
      </div>
      <div class="zoom">
        <buttons.Buttons
          can_zoom_in={@scale < most_scale}
          can_zoom_out={@scale > pointing.telescope.widest().scale}
          on.zoom={pointing.zoom(value)}
        />
      </div>
    </main>
    <aside>
      <header>
        <h1>"Galaxies Bent by Gravity"</h1>
      </header>
      <Chart/>
      <Progress/>
      <Onward/>
      <Findings/>
    </aside>
  </div>
}
