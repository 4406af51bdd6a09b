// What's shown in place of the orbit when the pasted text can't be read.
import ../tle/paste { Problem }
import ../words/problems
import ./ruler { Ruler }

pub view Refusal(problem: Problem) {
  <section class="panel rulers" aria-label="Why nothing is decoded">
    <p class="verdict" role="status">{problems.describe(problem)}</p>
    if problem is :bad_lines(lines) {
      for bad in lines {
        <p class="alert danger" role="alert">{problems.describe_line(bad)}</p>
        <Ruler row={bad.row} text={bad.text} set={none}/>
      }
    }
    if problem is :nonsense(_, failing) {
      for line in failing key line.row {
        <p class="alert danger" role="alert">{problems.describe_failed_check(line)}</p>
      }
    }
  </section>
}
