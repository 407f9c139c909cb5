// The second stage, where one member at a time answers questions.
import avatar { Avatar }
import ../desk
import ../rules/answers { Answer, Pair, answer_to }
import ../rules/circles
import ../rules/decision { Member }
import ../rules/doubts
import ../rules/questions { pair_count }
import ./answer_table { AnswerTable }
import ./findings { AnswerMap, CircleList, OwnWeights }
import ./question { Question }
import ./share { ShareDialog }

pub view Weigh() {
  names = desk.decision.priorities
  member = desk.decision.members.get(desk.seat) else return

  <div class="screen">
    <header class="heading">
      <h1>{desk.title}</h1>
      <Seats/>
    </header>
    // A half-made answer must never pass to another member, or to other priorities.
    <Interview key={"{member.name}\n{names.join("\n")}"} names={names} member={member}/>
  </div>
}

view Seats() {
  total = pair_count(desk.decision.priorities.size)

  <div class="seats" role="group" aria-label="Who is answering">
    for seat, member in desk.decision.members key seat {
      <button
        aria-label="Answer as {member.name}"
        aria-pressed={seat == desk.seat}
        on.click={desk.hand_to(member.name)}
      >
        <Avatar name={member.name}/>
        {member.name}
        <small>"{member.answers.size}/{total}"</small>
      </button>
    }
  </div>
}

view Interview(names: List<Text>, member: Member) {
  var skipped = List<Pair>()
  var revisited: Pair? = none
  live all_circles = circles.find(names.size, member.answers)
  live doubted = doubts.find(names.size, member.answers)
  live asked = @revisited else questions.next(names.size, member.answers, @doubted, @skipped)

  fn record(answer: Answer) {
    seat = desk.seat
    desk.change(it => it.record(seat, answer))
    @revisited = none
    Window.focus("prompt")
  }

  fn revisit(answer: Answer) {
    @revisited = answer.pair()
    Window.focus("prompt")
  }

  fn forget(answer: Answer) {
    seat = desk.seat
    desk.change(it => it.forget(seat, answer.pair()))
  }

  <div class="interview">
    <div class="screen">
      if @asked is some(pair) {
        doubt = @doubted.first_where(it => it.answer.is_about(pair))
        given = answer_to(pair, member.answers)
        <Question
          key={"{pair.left} {pair.right} {given is none}"}
          names={names}
          pair={pair}
          given={given}
          doubt={doubt}
          on.answer={record(Answer { ..value, is_confirmed: doubt is not none })}
          on.skip={
            @skipped.push(pair)
            @revisited = none
            Window.focus("prompt")
          }
        />
      } else {
        <Finished member={member} on.resume={@skipped.clear()}/>
      }
      if not @all_circles.is_empty() {
        <section class="card stack">
          <h2>"Going round in circles"</h2>
          <CircleList names={names} answers={member.answers} found={@all_circles}/>
        </section>
      }
      if not member.answers.is_empty() {
        <section class="card stack">
          <h2>"Your answers"</h2>
          <AnswerTable
            names={names}
            answers={member.answers}
            doubted={@doubted}
            on.revisit={revisit(value)}
            on.forget={forget(value)}
          />
        </section>
      }
    </div>
    <div class="screen">
      <OwnWeights names={names} answers={member.answers}/>
      <AnswerMap names={names} answers={member.answers}>
        if @doubted.first() is some(worst) and @asked != worst.answer.pair() {
          <button on.click={revisit(worst.answer)}>"Ask me about the worst offender"</button>
        }
      </AnswerMap>
    </div>
  </div>
}

view Finished(member: Member, on.resume) {
  var is_sharing = false

  total = pair_count(desk.decision.priorities.size)
  left = total - member.answers.size
  members = desk.decision.members
  others = members[min(desk.seat + 1, members.size)..] + members[..desk.seat]
  waiting = others.first_where(other => other.answers.size < total)

  <section class="card finished" id="prompt" tabindex="-1">
    <h2>"Thank you, {member.name}"</h2>
    <p class="muted">
      if left == 0 {
        "You've weighed every pair."
      } else {
        "You skipped {left.with_noun("pair", "pairs")}."
      }
    </p>
    <div class="row">
      if left > 0 {
        <button on.click={on.resume()}>"Go back to what I skipped"</button>
      }
      <button on.click={@is_sharing = true}>"Send my answers"</button>
      <button class.primary={waiting is none} on.click={desk.go_to(:results)}>
        "See the results"
      </button>
      if waiting is some(next) {
        <button class="primary" on.click={desk.hand_to(next.name)}>
          "Hand over to {next.name}"
        </button>
      }
    </div>
  </section>
  if @is_sharing {
    <ShareDialog member={member.name} on.close={@is_sharing = false}/>
  }
}
