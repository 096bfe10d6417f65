import widgets/dialog

// `children` is the list of shortcuts.
pub view Help(children: view(), on.close) {
  <dialog.Dialog class="help" aria-label="How to look" on.close={on.close()}>
    // With the focus on its button, it would open scrolled to the bottom.
    <h2 tabindex="-1" autofocus>"How to look"</h2>
    <Diagram/>
    <ol>
      <li>
        <b>"Search. "</b>
        "Drag to pan, and scroll or pinch to zoom. Arcs and rings curve around a hidden mass."
      </li>
      <li>
        <b>"Link. "</b>
        "Click two images that you think are one galaxy. A wrong guess costs nothing."
      </li>
      <li>
        <b>"Unbend. "</b>
        "A patch asks for the larger images of certain galaxies. "
        "Join each galaxy’s into one chain, and you can take the patch’s mass away."
      </li>
      <li>
        <b>"Weigh. "</b>
        "In a solved patch, a trial mass traces each image back to a dot. "
        "Drag its middle to move it, a square knob for its strength, and a round one to flatten "
        "and turn it, or type its settings. Record it once each color’s dots miss by at most 1 "
        "arcsecond, with the mass where the contours put it. "
        "Two images leave the weight less certain than four, since more masses can fit them."
      </li>
    </ol>
    <p class="glare">
      <b>"Hide glare"</b>
      " takes away the light of the golden galaxies that sit on masses, to show what’s behind "
      "them. Their mass stays, so no arc moves, and you can link whatever you uncover."
    </p>
    children()
    <p>
      "With the focus on the sky, the arrows pan, + and − zoom, and Enter picks what’s in the middle."
    </p>
    <footer><button class="primary" on.click={on.close()}>"Back to the sky"</button></footer>
  </dialog.Dialog>
}

view Diagram() {
  <svg
    viewBox="0 0 400 110"
    role="img"
    aria-label="Light from one galaxy bends around both sides of a mass"
  >
    <path class="sight" d="M20 55 L350 10 M20 55 L350 100"/>
    <path class="ray" d="M350 55 L225 33 Q200 29 175 33 L20 55 L175 77 Q200 81 225 77 Z"/>
    <circle class="mass" cx="200" cy="55" r="14"/>
    <circle class="mass" cx="200" cy="55" r="7"/>
    <ellipse class="galaxy" cx="350" cy="55" rx="7" ry="5"/>
    <ellipse class="galaxy seen" cx="350" cy="10" rx="3" ry="9"/>
    <ellipse class="galaxy seen" cx="350" cy="100" rx="3" ry="9"/>
    <text x="8" y="76">"You"</text>
    <text x="188" y="103">"Mass"</text>
    <text x="362" y="14">"Image"</text>
    <text x="362" y="59">"Galaxy"</text>
    <text x="362" y="104">"Image"</text>
  </svg>
}
