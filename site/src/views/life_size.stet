// The proof at its real size. Paper knows what a millimetre is, but a screen has to be told.
import storage
import widgets/dialog
import ../rules/proof { Proof }
import ../rules/units { mm }
import ./watch { ProofPicture }

// How many of the browser's millimetres make a thousand real ones on this screen.
live matched = storage.slot<Int>("screen-scale", 1000, area: :device)

pub view LifeSize(proof: Proof) {
  var is_matching = false

  <div class="life-size" style.--screen-scale={F64(@matched.value) / 1000.0}>
    <div class="coin" style.--across={F64(proof.back.diameter) / 1000.0}>
      <ProofPicture proof={proof} label="The life-size proof"/>
    </div>
    <div class="about">
      <b>"Life size"</b>
      <span>"{mm(proof.back.diameter)} across"</span>
      <span class="ruler"></span>
      <small class="muted">"This ruler should measure 20 mm."</small>
      <small class="screen-only muted">
        if @matched.found is none {
          "The size is a guess until this screen is matched."
        } else {
          "This screen has been matched."
        }
      </small>
      <button class="small screen-only" on.click={@is_matching = true}>"Match this screen"</button>
    </div>
  </div>
  if @is_matching { <Matching on.close={@is_matching = false}/> }
}

view Matching(on.close) {
  var scale = @matched.value

  <dialog.Dialog class="matching" aria-label="Match this screen" on.close={on.close()}>
    <h2>"Match this screen"</h2>
    <p>
      "Hold the short edge of a bank card against the green one, and slide until they’re as wide as each other. Do it again if you zoom the page."
    </p>
    <div class="bank-card" style.--screen-scale={F64(@scale) / 1000.0}>"54 mm"</div>
    <input
      type="range"
      aria-label="Width of the card"
      min="500"
      max="2200"
      step="2"
      value={edit @scale}
    />
    <footer>
      <button on.click={on.close()}>"Cancel"</button>
      <button
        class="primary"
        on.click={
          @matched.set(@scale)
          on.close()
        }
      >
        "They match"
      </button>
    </footer>
  </dialog.Dialog>
}
