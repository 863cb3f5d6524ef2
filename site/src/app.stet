import ./desk
import ./views/watch { Case, ProofPicture }

view Page() {
  <main class="velvet" style.height="100vh">
    if desk.chosen is some(chosen) {
      <div style.width="70vh">
        <Case back={desk.job.back}>
          <ProofPicture proof={chosen.proof} label="The watch back"/>
        </Case>
      </div>
    }
  </main>
}
