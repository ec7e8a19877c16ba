// The dialog that explains the game.
import widgets/dialog
import widgets/shortcuts
import ./board_view { Emblem }
import ./keys
import ./pay

pub view Help(on.close) {
  <dialog.Dialog class="help" aria-label="How to play" on.close={on.close()}>
    <header>
      <h2>"How to play"</h2>
      <button class="ghost" on.click={on.close()}>"Close"</button>
    </header>
    <p>
      "Every letter on the left travels down one cable to a blank on the right, where the letters "
      "spell four new words. The cables are tied into bundles, so all you can see is "
      <strong>"how many"</strong>
      " letters go from each panel to each other panel."
    </p>
    <Example/>
    <ul>
      <li>
        <strong>"Guessing is free."</strong>
        " A panel lights up if its word fits its bundles, and leaves letters that can fill the rest."
        " In a full panel, a letter in the first untraced socket clears your old guess and begins a new word."
      </li>
      <li>
        <strong>"Start with awkward letters."</strong>
        " A K or a V has to go somewhere, and few words can take it."
      </li>
      <li>
        <strong>"Stuck? Trace a cable."</strong>
        " It takes ${pay.trace_price} off your pay. No traces earns three stars, and up to three earns two."
      </li>
      <li>
        <strong>"Any answer counts,"</strong>
        " as long as its words are in the list, and it fits the bundles and the cables you’ve seen."
      </li>
      <li>
        <strong>"Cut the power for ${pay.power_off_bonus} more,"</strong>
        " before any panel has lit. Then nothing lights until all four words are an answer."
        " A tick only means that a word is in the list and fits its bundles and traces, and the letters"
        " that it uses get its panel’s number. Words clash if they can’t all have their own cables at once."
        " You can restore the power, but that gives up the bonus for good."
      </li>
    </ul>
    <details>
      <summary>"Keys"</summary>
      <shortcuts.Sheet commands={keys.commands}/>
    </details>
  </dialog.Dialog>
}

view Example() {
  <figure class="example" role="img" aria-label="2 letters from CAT and 1 from PIN could make TAP">
    <span class="from-0">"2 from "<Emblem from={0}/><b>"C"<mark>"AT"</mark></b></span>
    <span class="from-2">"1 from "<Emblem from={2}/><b><mark>"P"</mark>"IN"</b></span>
    <span>"could make "<b><mark class="from-0">"TA"</mark><mark class="from-2">"P"</mark></b></span>
  </figure>
}
