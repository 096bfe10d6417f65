// A small chart of the whole field, which shows where the telescope is and takes it elsewhere. It's
// only a shortcut for a pointer, since the keys can steer anywhere.
import ../optics/telescope { Aim }
import ../sky/geometry { Point }
import ../sky/sky
import ./night
import ./pointing

fn go_to(event: PointerEvent) {
  place = Point { x: event.x, y: event.y } * (sky.width / event.width)
  pointing.fly_to(Aim(place, pointing.telescope.aim.scale))
}

pub view Chart() {
  live corner = pointing.telescope.to_sky(Point {})
  live extent = pointing.telescope.size / pointing.telescope.aim.scale

  <svg
    class="chart"
    viewBox="0 0 {sky.width} {sky.height}"
    role="presentation"
    on.click={go_to(event)}
  >
    <path
      class="graticule"
      d="M160 0V640M320 0V640M480 0V640M640 0V640M800 0V640M0 160H960M0 320H960M0 480H960"
    />
    for challenge in night.found key challenge.clump {
      center = night.clump_of(challenge).center
      status: HtmlName = if night.logbook.has_solved(challenge) { "solved" } else { "found" }
      <circle class={status} cx={center.x} cy={center.y} r="14"/>
    }
    <rect class="view" x={@corner.x} y={@corner.y} width={@extent.x} height={@extent.y}/>
  </svg>
}
