// The line under the sky, which says what just happened and what to do next.
import ../hunt/logbook { Link }
import ./marking
import ./photo { Specimen }

pub view Notice() {
  <div class="notice">
    match marking.outcome {
      :strangers(link) | :twins(link) => <Pair link={link}/>
      else => if marking.held is some(image) { <Specimen image={image}/> }
    }
    <div class="words" role="status"><Words/></div>
    if marking.held is not none {
      <button class="small" on.click={marking.let_go()}>"Let go"</button>
    }
  </div>
}

view Pair(link: Link) {
  <div class="pair"><Specimen image={link.first}/><Specimen image={link.second}/></div>
}

view Words() {
  match marking.outcome {
    :nothing_yet => <Say title="Find a galaxy that appears twice">
      "Look for arcs and twins of one color. Click one image, and then another."
    </Say>
    :dark_sky => <Say title="Only dark sky there">"Zoom in, and click right on the light."</Say>
    :star => <Say title="That’s a star">"It’s in our own galaxy, far in front of the masses."</Say>
    :picked => <Say title="Now find its twin">
      "It will have the same color, but it may be stretched or mirrored."
    </Say>
    :same_image => <Say title="That’s the same image">
      "You’ve let it go. A twin is a separate stretch of light."
    </Say>
    :strangers(_) => <Say title="Two different galaxies">
      "The lines in their spectra don’t match. Start again from any image."
    </Say>
    :twins(_) => <Say title="One galaxy, seen twice">"The lines in their spectra match."</Say>
  }
}

view Say(title: Str, children: view()) {
  <h2>{title}</h2>
  <p>children()</p>
}
