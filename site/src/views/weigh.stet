// The second stage, where one member at a time answers questions.
import avatar { Avatar }
import ../desk
import ../rules/answers { Answer, Pair, answer_to }
import ../rules/decision { Member }
import ../rules/doubts
import ../rules/questions { pair_count }
import ../this_tab
import ./answer_table { AnswerTable }
import ./findings { AnswerMap, OwnCircles, OwnWeights }
import ./question { Question }
import ./share { ShareDialog }

pub view Weigh() {
  names = desk.decision.priorities

  <div class="screen">
    <header class="heading">
      <h1>{desk.title}</h1>
      <Seats/>
    </header>
    if this_tab.seat is some(seat) {
      member = desk.decision.members[seat]
      // A half-made answer must never pass to another member, or to other priorities.
      <Interview
        key={"{member.name}\n{names.join("\n")}"}
        names={names}
        seat={seat}
        member={member}
      />
    } else {
      <section class="card empty">
        <h2>"Who is answering?"</h2>
        <p>"Choose your name above."</p>
      </section>
    }
  </div>
}

view Seats() {
  total = pair_count(desk.decision.priorities.size)

  <div class="seats" role="group" aria-label="Who is answering">
    for seat, member in desk.decision.members key seat {
      <button
        aria-label="Answer as {member.name}"
        aria-pressed={seat == this_tab.seat}
        on.click={this_tab.hand_to(member.name)}
      >
        <Avatar class="wide-only" name={member.name}/>
        {member.name}
        <small>"{member.answers.size}/{total}"</small>
      </button>
    }
  </div>
}

view Interview(names: List<Text>, seat: Size, member: Member) {
  var skipped = List<Pair>()
  var revisited: Pair? = none
  live doubted = doubts.find(names.size, member.answers)
  live asked = @revisited else questions.next(names.size, member.answers, @doubted, @skipped)
  live progress = "pair {member.answers.size + 1} of {pair_count(names.size)}"

  // With none, the page chooses the question.
  fn ask(pair: Pair?) {
    @revisited = pair
    Window.focus("prompt")
    Window.scroll_into_view("question")
  }

  fn record(answer: Answer) {
    desk.give(seat, answer)
    ask(none)
  }

  fn skip_over(pair: Pair) {
    @skipped.push(pair)
    ask(none)
  }

  <div class="interview">
    <div id="question">
      if @asked is some(pair) {
        doubt = @doubted.first_where(it => it.answer.is_about(pair))
        given = answer_to(pair, member.answers)
        tilted = if given is some(answer) { "{answer.tilt(pair)}" } else { "unanswered" }
        <Question
          key={"{pair.left} {pair.right} {tilted} {doubt is none}"}
          caption="{member.name} · {if given is none { @progress } else { "a second look" }}"
          names={names}
          pair={pair}
          given={given}
          doubt={doubt}
          on.answer={record(Answer { ..value, is_confirmed: doubt is not none })}
          on.skip={skip_over(pair)}
        />
      } else {
        <Finished seat={seat} member={member} on.resume={@skipped.clear()}/>
      }
    </div>
    <div class="screen findings">
      <OwnWeights names={names} answers={member.answers}/>
      <AnswerMap names={names} answers={member.answers}>
        if @doubted.first() is some(worst) and @asked != worst.answer.pair() {
          <button on.click={ask(worst.answer.pair())}>"Ask me about the worst offender"</button>
        }
      </AnswerMap>
    </div>
    <div class="screen">
      <OwnCircles names={names} answers={member.answers}/>
      if not member.answers.is_empty() {
        <AnswerTable
          names={names}
          answers={member.answers}
          doubted={@doubted}
          on.revisit={ask(value.pair())}
          on.forget={desk.forget(seat, value.pair())}
        />
      }
    </div>
  </div>
}

view Finished(seat: Size, member: Member, on.resume) {
  var is_sharing = false

  total = pair_count(desk.decision.priorities.size)
  left = total - member.answers.size
  members = desk.decision.members
  others = members[seat + 1..] + members[..seat]
  waiting = others.first_where(other => other.answers.size < total)?.name

  <section class="card finished" id="prompt" tabindex="-1">
    <h2>"Thank you, {member.name}"</h2>
    <p class="muted">
      if left == 0 {
        "You've weighed every pair."
      } else {
        "You skipped {left.with_noun("pair", "pairs")}."
      }
    </p>
    <div class="row">
      if left > 0 {
        <button on.click={on.resume()}>"Go back to what I skipped"</button>
      }
      <button on.click={@is_sharing = true}>"Send my answers"</button>
      <button class.primary={waiting is none} on.click={this_tab.go_to(:results)}>
        "See the results"
      </button>
      if waiting is some(next) {
        <button class="primary" on.click={this_tab.hand_to(next)}>"Hand over to {next}"</button>
      }
    </div>
  </section>
  if @is_sharing {
    <ShareDialog member={member.name} on.close={@is_sharing = false}/>
  }
}
