// One question, which is either new or asked again.
import ../rules/answers { Answer, Pair, Tilt }
import ../rules/doubts { Doubt }
import ../rules/wording
import ./seesaw { Seesaw }

pub view Question(
  caption: Text,
  names: List<Text>,
  pair: Pair,
  given: Answer?,
  doubt: Doubt?,
  on.answer: Answer,
  on.skip,
) {
  var draft: Tilt? = none

  // An untouched seesaw isn't an answer, so pressing twice can't answer the next question too.
  fn save() {
    if @draft is some(tilt) { on.answer(pair.answer(tilt)) }
  }

  <form class="card question" on.submit={save()}>
    <hgroup>
      <p class="caption">{caption}</p>
      <h2>
        if doubt is none { "Which matters more?" } else { "Are you sure about this one?" }
      </h2>
    </hgroup>
    if given is some(answer) {
      <Reminder names={names} answer={answer} doubt={doubt}/>
    }
    <Seesaw names={names} pair={pair} rest={given?.tilt(pair) else 0} draft={edit @draft}/>
    <div class="choices">
      if given is some(answer) {
        <button type="button" on.click={on.answer(answer)}>"Keep my answer"</button>
      } else {
        <button type="button" class="ghost" on.click={on.skip()}>"Skip"</button>
      }
      <button type="button" on.click={@draft = 0}>"They're equal"</button>
      <button class="primary" disabled={@draft is none}>"Save answer"</button>
    </div>
  </form>
}

view Reminder(names: List<Text>, answer: Answer, doubt: Doubt?) {
  <p class="reminder">
    "You said " <strong>{wording.said(names, answer)}</strong> "."
    if doubt is some(found) {
      " Your other answers suggest "
      <strong>{wording.compare(names, answer, found.implied)}</strong> "."
      if found.circle_count > 0 {
        " This answer is in {found.circle_count.with_noun("circle", "circles")}."
      }
    }
  </p>
}
