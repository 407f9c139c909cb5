// Says what the page is for, with a seesaw to play on, and says when the example is showing.
import ../desk
import ../rules/answers { Pair, Tilt }
import ../rules/decision { Decision }
import ../rules/example
import ./replacing { begin }
import ./seesaw { Seesaw }

pub view Welcome() {
  var toy: Tilt? = -2

  <section class="welcome">
    <div class="screen">
      <h1>"Can't put a number on it? " <em>"Just say which matters more."</em></h1>
      <p class="muted lead">
        "Everyone tilts a seesaw, one pair of priorities at a time. You get the group's weights, "
        "the answers that contradict the rest, and where you disagree most."
      </p>
      <div class="row">
        <button on.click={begin(example.office(), :results)}>"See a finished example"</button>
        if desk.decision != Decision() {
          <button on.click={begin(Decision(), :set_up)}>"Start a new decision"</button>
        }
      </div>
    </div>
    <div class="wide-only">
      <Seesaw
        names={["Cost", "Speed"]}
        pair={Pair { left: 0, right: 1 }}
        rest={0}
        draft={edit @toy}
      />
    </div>
  </section>
}

pub view ExampleNotice() {
  <p class="heading notice">
    "This is an example. Look around, and change whatever you like."
    <button class="primary small" on.click={begin(Decision(), :set_up)}>"Start your own"</button>
  </p>
}
