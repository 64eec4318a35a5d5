// A few words on what the viewer is looking at, and the list of keys.
import widgets/dialog

pub view About(on.close, children: view()) {
  <dialog.Dialog aria-label="About" on.close={on.close()}>
    <div class="stack">
      <h2 tabindex="-1" autofocus>"Ants that count"</h2>
      <p>
        "Silver ants come out for ten minutes at noon, to gather insects that the heat has killed. "
        "The sand is too hot to hold a scent, so each ant adds up her steps to know the way home. "
        "She turns back when the run home would bring her to 43 °C."
      </p>
      <p>
        "She can't count a ride. If she's lifted or blown away, she runs to where the nest "
        "ought to be, and searches from there. At 53.6 °C she faints, and needs shade to come round. "
        "Her card says what will become of her, and what shade would change. "
        "Its button, “Put her back”, undoes every ride of this outing, unless she's already too "
        "hot to get home."
      </p>
      <p>
        "Toward twelve the colony's range shrinks, and many locusts lie out of reach. "
        "Plant stalks on the way, and see how much you can help it bring home."
      </p>
      <p>
        "With a keyboard, Tab to the sand. The arrows pan, + and − zoom, and Shift with an arrow "
        "moves the crosshairs. Enter uses the tool there, and lets go of an ant that it took."
      </p>
      children()
      <button type="button" class="primary" on.click={on.close()}>"Back to the sand"</button>
    </div>
  </dialog.Dialog>
}
