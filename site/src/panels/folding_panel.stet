// The road's one figure for folding, as a sentence like a clause's.
import ../rules/chainage { write_unbroken }
import ../rules/folding { highest_fold_limit }
import ../state/desk
import ../state/results
import ./length_line { LengthLine }

const words = "Fold in jobs shorter than"

pub view Folding() {
  live meters = results.jobs.sum(job => job.folded)

  <section>
    <h2>"Fold in short jobs"</h2>
    <p class="muted">"A short job joins the one beside it, but never lighter work."</p>
    <div class="folding">
      <LengthLine
        words={words}
        label={words}
        name="“{words}”"
        length={desk.fold_limit}
        limit={highest_fold_limit}
        on.change={desk.change(it => it.fold_limit = value)}
      />
      <p>
        if @meters == 0 {
          "Folds in nothing on this road."
        } else {
          "Folds in {write_unbroken(@meters)}."
        }
      </p>
    </div>
  </section>
}
