// What the customer sees and approves.
import icons { Icon }
import locale
import extra/zoomable { Zoomable }
import ../desk
import ../rules/approval { Approval, can_be_cut, code_of }
import ../rules/overview { heights_of, lines_of }
import ../rules/proof { Proof }
import ./life_size { LifeSize }
import ./watch { Case, ProofPicture }
import ./wording { LackingCharacters }

pub view CustomerProof(proof: Proof) {
  live code = code_of(proof)

  <div class="customer">
    <div class="print-only enlargement">
      <ProofPicture proof={proof} label="The magnified proof"/>
    </div>
    <figure class="velvet screen-only">
      <Zoomable label="Magnified proof" fills={true}>
        <div class="backdrop">
          <div class="mount">
            <Case back={proof.back}><ProofPicture proof={proof} label="The magnified proof"/></Case>
          </div>
        </div>
      </Zoomable>
      <figcaption>"Magnified"</figcaption>
    </figure>
    <div class="panel">
      <section>
        <h2>"Your engraving"</h2>
        <blockquote>
          for i, line in lines_of(proof.runs) key i { <p>{line}</p> }
        </blockquote>
        <p class="muted facts">"Capitals {heights_of(proof.runs)} tall · Proof {@code}"</p>
        <LackingCharacters/>
      </section>
      <LifeSize proof={proof}/>
      if desk.approval is some(given) {
        <Approved approval={given}/>
      } else {
        // A tick that was given for one proof mustn't carry over to the next.
        <ApprovalForm key={@code} is_possible={can_be_cut(proof)}/>
      }
      <button class="screen-only print" on.click={Window.print()}>
        <Icon name={icons.printer}/>"Print the proof"
      </button>
    </div>
  </div>
}

view ApprovalForm(is_possible: Bool) {
  var name = desk.job.approval?.name else ""
  var has_checked = false
  var problem: Text? = none

  fn submit() {
    if not @has_checked {
      @problem = "Tick the box once you’ve checked the proof."
      return
    }

    desk.approve(@name) catch refusal {
      @problem = match refusal {
        :no_name => "Type the name of the person who’s approving."
        :lacking_characters => "Some characters can’t be cut."
      }
    }
  }

  <form class="screen-only" on.submit={submit()}>
    if desk.job.approval is some(earlier) {
      <p class="alert warning lapsed">
        "This has changed since {earlier.name} approved it, so it needs approving again."
      </p>
    }
    <label>
      <input type="checkbox" checked={edit @has_checked}/>"I’ve checked every word, name and date"
    </label>
    <label>"Customer’s name" <input autocomplete="off" value={edit @name}/></label>
    if @problem is some(message) { <p class="danger problem" role="alert">{message}</p> }
    <button class="primary" disabled={not is_possible}>"Approve this proof"</button>
  </form>
  <p class="print-only">"This proof has not been approved."</p>
}

view Approved(approval: Approval) {
  <div class="alert success approved" role="status">
    <p><Icon name={icons.badge_check}/> " " {signature(approval)}</p>
    <button class="small screen-only" on.click={desk.change(job => job.approval = none)}>
      "Withdraw approval"
    </button>
  </div>
}

pub fn signature(approval: Approval) -> Text {
  "Approved by {approval.name} on {locale.date_time(approval.at)}"
}
