// The panel with the customer's words and the layouts that are proposed for them.
import ../desk
import ../rules/alphabet { lacking }
import ../rules/lost_styles { lost_to_raising }
import ../rules/overview { heights_of, lines_of }
import ../rules/proposals { Proposal }
import ../rules/reasons { why_nothing_fits }
import ./fields { MeasureField }
import ./watch { ProofPicture }

pub view Wording() {
  <div class="panel">
    <section>
      <h2><label for="dedication">"Dedication"</label></h2>
      <textarea
        id="dedication"
        rows="3"
        spellcheck="true"
        autocorrect="off"
        autocapitalize="off"
        value={desk.job.dedication}
        on.input={desk.type_dedication(value)}
      ></textarea>
      <LackingCharacters/>
      <ReleasedHolds/>
      <small class="muted">
        "It’s cut exactly as typed. Press Enter wherever a line has to end."
      </small>
      <RaiseOrdinals/>
    </section>
    <section tabindex="-1">
      <h2>"Proposals"</h2>
      if desk.offered.is_empty() { <Trouble/> } else { <LostStyles/> }
      for proposal in desk.offered { <ProposalCard proposal={proposal}/> }
      <div class="fields">
        <MeasureField measure={:tallest} on.set={desk.change(it => it.tallest = value)}/>
      </div>
    </section>
  </div>
}

view RaiseOrdinals() {
  <label>
    <input
      type="checkbox"
      checked={desk.job.raises_ordinals}
      on.change={desk.change(it => it.raises_ordinals = checked)}
    />
    "Raise ordinals"
  </label>
  if desk.job.raises_ordinals {
    <small class="muted">
      "After a digit, st, nd, rd and th are small and raised. They keep to the engraver’s limits, so their lines may need taller capitals."
    </small>
  }
}

pub view LackingCharacters() {
  live missing = lacking(desk.job.dedication.trim())

  if not @missing.is_empty() {
    <div class="alert danger lacking" role="alert">
      <p>
        "The alphabet lacks these, so crossed boxes hold their places. Agree on others before the proof is approved."
      </p>
      <ul>
        for character in @missing {
          <li><b>{character}</b> " " <small>{code_points(character)}</small></li>
        }
      </ul>
    </div>
  }
}

// These tell apart characters that look alike, or don't show at all.
fn code_points(character: Str) -> Text {
  character.chars.list().map(c => "U+{Int(c).hex(4).upper_ascii()}").join(" ")
}

view ReleasedHolds() {
  for hold in desk.released {
    use = desk.guide_uses.first_where(it => it.id == hold.guide) else continue
    <p class="alert warning released" role="alert">
      "Your edit released “{hold.text}” from {use.name()}."
    </p>
  }
}

pub view Trouble() {
  live reason = why_nothing_fits(desk.job, desk.rooms)

  <p class="alert trouble" class.warning={not desk.job.dedication.is_blank()} role="status">
    {@reason.text}
  </p>
  if not @reason.held_guides.is_empty() {
    <div class="releases">
      for id in @reason.held_guides {
        use = desk.guide_uses.first_where(it => it.id == id) else continue
        <button class="small" on.click={desk.release(id)}>
          "Release “{use.text}” from {use.name()}"
        </button>
      }
    </div>
  }
}

view LostStyles() {
  live note = lost_to_raising(desk.job, desk.rooms, desk.offered)

  if @note is some(note) {
    <p class="alert warning lost-styles" role="status">{note}</p>
  }
}

view ProposalCard(proposal: Proposal) {
  (style, runs) = (proposal.style, proposal.proof.runs)

  <button
    class="plain proposal"
    aria-label={style.label}
    aria-describedby="about-{style.name}"
    aria-pressed={desk.chosen?.style == style}
    on.click={desk.change(it => it.style = style)}
  >
    <ProofPicture proof={proposal.proof} label="The {style.name} layout"/>
    <span id="about-{style.name}">
      <span class="title">
        <b>{style.label}</b> <span class="heights">{heights_of(runs)}</span>
      </span>
      <small class="muted">{style.summary}</small>
      <small class="breaks">{lines_of(runs).join(" / ")}</small>
    </span>
  </button>
}
