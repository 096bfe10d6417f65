// The line under the sky, which says what just happened and what to do next.
import ../hunt/logbook { Link }
import ./activities
import ./balance { Balance }
import ./darkroom
import ./graphics
import ./marking
import ./night
import ./photo { Specimen }
import ./true_face { TrueFace }
import ./unbending
import ./weighing

pub view Notice() {
  <div class="notice">
    if darkroom.has_failed {
      <div role="alert">
        <Say title="The sky didn’t load">"Check your connection, and then reload the page."</Say>
      </div>
    } else if graphics.has_failed {
      <div role="alert">
        <Say title="The sky can’t be drawn">"The browser’s graphics stopped. Reload the page."</Say>
      </div>
    } else if unbending.challenge is some(challenge) {
      <TrueFace challenge={challenge}/>
    } else if weighing.session is some(session) {
      <Balance session={session}/>
    } else {
      <Report/>
    }
  </div>
}

view Report() {
  match marking.outcome {
    :strangers(link) | :twins(link) => <Pair link={link}/>
    else => if marking.held is some(image) { <Specimen image={image}/> }
  }
  <div class="words" role="status"><Words/></div>
  if marking.held is not none {
    <button class="small" on.click={marking.let_go()}>"Let go"</button>
  } else if marking.just_solved is some(challenge) {
    <div class="offers">
      <button class="primary" on.click={activities.unbend(challenge)}>"Unbend the light"</button>
      <button on.click={activities.weigh(challenge)}>"Weigh"</button>
    </div>
  }
}

view Pair(link: Link) {
  <div class="pair"><Specimen image={link.first}/><Specimen image={link.second}/></div>
}

view Words() {
  match marking.outcome {
    :nothing_yet if night.logbook.links.is_empty() => <Say title="Find a galaxy that appears twice">
      "A ring is one galaxy, seen on both sides of a mass. Click each of its bright arcs."
    </Say>
    :nothing_yet if night.is_complete => <Say title="The whole field is mapped">
      "Unbend or weigh any patch from the logbook, or go on to another field."
    </Say>
    :nothing_yet => <Say title="Find a galaxy that appears twice">
      "Drag and zoom to look for arcs and twins of one color."
    </Say>
    :dark_sky => <Say title="Only dark sky there">"Zoom in, and click right on the light."</Say>
    :star => <Say title="That’s a star">"It’s in our own galaxy, far in front of the masses."</Say>
    :picked => <Say title="Now find its twin">
      "It will have the same color, but it may be stretched or mirrored."
    </Say>
    :same_image => <Say title="That’s the same image">
      "You’ve let it go. Both clicks were on one view of the galaxy."
    </Say>
    :strangers(_) => <Say title="Two different galaxies">
      "The lines in their spectra don’t match. Start again from any image."
    </Say>
    :twins(link) => <Success link={link}/>
    :led_to_patch => <Say title="Something here is bending light">
      "Look for two images of the same color, or ask for another hint."
    </Say>
    :pointed_out(_) if marking.held is not none => <Say title="Here’s its twin">
      "Click the middle of the dashed circle."
    </Say>
    :pointed_out(image)
      if night.logbook.is_linked(image.id) => <Say title="This group stands apart">
        "Click the middle of the dashed circle, and then a twin in another group."
      </Say>
    :pointed_out(_) => <Say title="This image isn’t linked yet">
      "Click the middle of the dashed circle, and then find its twin."
    </Say>
  }
}

view Success(link: Link) {
  live left = night.twins_left(link.second)
  live unlinked = @left.count(twin => not night.logbook.is_linked(twin.id))

  if marking.just_solved is some(challenge) {
    <Say title="{night.name_of(challenge)} is solved">
      "The violet lines map the mass that’s bending the light."
    </Say>
  } else {
    <Say title="The same galaxy">
      "Their spectra match. "
      match night.field.challenge_with(link.second) {
        none => "No patch asked for this pair, but it traces the mass as well as any."
        some(_) if @unlinked == 1 => "Click another of its images: 1 is left."
        some(_) if @unlinked > 1 => "Click another of its images: {@unlinked} are left."
        some(_)
          if not @left.is_empty() => "The groups still have to be joined: click a twin in another."
        some(challenge) => "{night.name_of(challenge)} shows another galaxy more than once."
      }
    </Say>
  }
}

view Say(title: Str, children: view()) {
  <h2>{title}</h2>
  <p>children()</p>
}
