// The offers to replace the decision with another, and the warning that they share.
import widgets/dialog
import ../desk
import ../rules/decision { Decision }
import ../rules/links
import ../this_tab { Stage }
import ./share { LinkField }

// A decision to open, and the stage to open it at.
data Beginning { next: Decision, stage: Stage }

// The one that's waiting for a yes.
var proposed: Beginning? = none

// Opens another decision, and asks first if that would drop someone's work.
pub fn begin(next: Decision, stage: Stage) {
  if desk.has_own_work { @proposed = Beginning { next, stage } } else { desk.open(next, stage) }
}

pub view ReplaceDialog() {
  fn replace_mine() {
    chosen = @proposed.take() else return
    desk.open(chosen.next, chosen.stage)
  }

  if @proposed is none { return }

  <dialog.AlertDialog
    aria-label="Replace this decision?"
    aria-describedby="what-goes for-good"
    on.close={@proposed = none}
  >
    <div class="screen">
      <h2>"Replace this decision?"</h2>
      <p id="what-goes">"Its priorities, members, answers and options will go."</p>
      <LossWarning id="for-good"/>
      <div class="row">
        <button type="button" class="end" autofocus on.click={@proposed = none}>"Cancel"</button>
        <button type="button" class="danger" on.click={replace_mine()}>"Replace"</button>
      </div>
    </div>
  </dialog.AlertDialog>
}

// The offer to replace the decision, in a dialog that has other choices too.
pub view ReplaceOffer(on.replace) {
  <div class="replace">
    <p id="loss">{describe_loss(desk.decision)}</p>
    <LossWarning id="for-good"/>
    <button type="button" aria-describedby="loss for-good" on.click={on.replace()}>
      "Replace my decision"
    </button>
  </div>
}

fn describe_loss(mine: Decision) -> Text {
  members = mine.members.size.with_noun("member", "members")
  answers = mine.members.sum(member => member.answers.size).with_noun("answer", "answers")
  options = mine.options.size.with_noun("option", "options")
  held = if mine.options.is_empty() {
    "{members} and {answers}"
  } else {
    "{members}, {answers} and {options}"
  }

  "You have {held} here. Replacing drops them."
}

// Every offer to replace the decision has this, since Undo can't be relied on to bring it back.
view LossWarning(id: HtmlName) {
  <p id={id}>
    "Once it's replaced, your decision may be gone for good."
    if desk.decision.is_ready() { " To keep it, copy its link first." }
  </p>
  if desk.decision.is_ready() {
    code = links.write(desk.decision)
    // If another tab changes the decision, the link that was copied is no longer this one.
    <LinkField key={code} label="Link to your decision" code={code}/>
  }
}
