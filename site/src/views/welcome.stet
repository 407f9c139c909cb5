// Says what the page is for, with a seesaw to play on.
import widgets/dialog
import ../desk
import ../rules/answers { Pair, Tilt }
import ../rules/decision { Decision }
import ../rules/example
import ../this_tab { Stage }
import ./seesaw { Seesaw }
import ./share { LossWarning }

// A decision to open, and the stage to open it at.
data Beginning { next: Decision, stage: Stage }

// The one that's waiting for a yes.
var proposed: Beginning? = none

fn begin(next: Decision, stage: Stage) {
  if desk.has_own_work { @proposed = Beginning { next, stage } } else { desk.open(next, stage) }
}

pub view ReplaceDialog() {
  fn replace_mine() {
    chosen = @proposed.take() else return
    desk.open(chosen.next, chosen.stage)
  }

  if @proposed is none { return }

  <dialog.AlertDialog
    aria-label="Replace this decision?"
    aria-describedby="what-goes for-good"
    on.close={@proposed = none}
  >
    <div class="screen">
      <h2>"Replace this decision?"</h2>
      <p id="what-goes">"Its priorities, members, answers and options will go."</p>
      <LossWarning/>
      <div class="row">
        <button type="button" class="end" autofocus on.click={@proposed = none}>"Cancel"</button>
        <button type="button" class="danger" on.click={replace_mine()}>"Replace"</button>
      </div>
    </div>
  </dialog.AlertDialog>
}

pub view Welcome() {
  var toy: Tilt? = -2

  <section class="welcome">
    <div class="screen">
      <h1>"Can't put a number on it? " <em>"Just say which matters more."</em></h1>
      <p class="muted lead">
        "Everyone tilts a seesaw, one pair of priorities at a time. You get the group's weights, "
        "the answers that contradict the rest, and where you disagree most."
      </p>
      <div class="row">
        <button on.click={begin(example.office(), :results)}>"See a finished example"</button>
        if desk.decision != Decision() {
          <button on.click={begin(Decision(), :set_up)}>"Start a new decision"</button>
        }
      </div>
    </div>
    <div class="wide-only">
      <Seesaw
        names={["Cost", "Speed"]}
        pair={Pair { left: 0, right: 1 }}
        rest={0}
        draft={edit @toy}
      />
    </div>
  </section>
}

pub view ExampleNotice() {
  <p class="heading notice">
    "This is an example. Look around, and change whatever you like."
    <button class="primary small" on.click={begin(Decision(), :set_up)}>"Start your own"</button>
  </p>
}
