// A telescope over a deep field of galaxies, some of which are bent by hidden masses.
import site
import ./page/chart { Chart }
import ./page/commands { Tools }
import ./page/eyepiece { Eyepiece }
import ./page/fields { Onward }
import ./page/findings { Damage, Findings, Progress }
import ./page/night
import ./page/notice { Notice }

const config = site.Config { base: "./", wasm: ["site/src/optics/camera"] }

// Nothing else on the page can write over the saved links or trials.
claim never uses Storage.set except [night.enter, night.open, night.record]

view Page() {
  <div class="observatory dark" on.keydown={commands.press(event)}>
    <main>
      <Eyepiece/>
      <Tools/>
      <Notice/>
    </main>
    <aside>
      <h1>"Galaxies Bent by Gravity"</h1>
      <Damage/>
      <Chart/>
      <Progress/>
      <Onward/>
      <Findings/>
    </aside>
  </div>
}
