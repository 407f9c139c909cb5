// The first stage, where the decision, its priorities and its members get their names.
import unicode
import ../desk
import ../rules/decision { max_title_length }
import ../rules/questions { pair_count }
import ../this_tab
import ./name_list { NameList, NewName }
import ./welcome { Welcome }

// These are outside the view, so that they outlast a look at another stage.
var new_priority = NewName {}
var new_member = NewName {}

pub view SetUp() {
  var was_too_soon = false
  live count = desk.decision.priorities.size

  // A name that's been typed but not added was surely meant to be.
  fn start() {
    if not @new_priority.text.is_blank() {
      @new_priority = name_list.add(:priority, @new_priority.text)
    }

    if not @new_member.text.is_blank() { @new_member = name_list.add(:member, @new_member.text) }
    if not (@new_priority.text.is_blank() and @new_member.text.is_blank()) { return }
    if desk.decision.is_ready() { this_tab.start_weighing() } else { @was_too_soon = true }
  }

  <div class="screen">
    <Welcome/>
    <section class="card form">
      <label class="title">
        <span>"What are you deciding?"</span>
        <input
          placeholder="Choosing our next office"
          maxlength={max_title_length}
          value={desk.decision.title}
          on.change={desk.change(it => it.title = unicode.trim(value))}
        />
      </label>
      <NameList kind={:priority} names={desk.decision.priorities} draft={edit @new_priority}/>
      <NameList kind={:member} names={desk.decision.member_names()} draft={edit @new_member}/>
      <footer>
        <p class="muted" role="status">
          if desk.decision.is_ready() {
            "Each member has {pair_count(@count).with_noun("pair", "pairs")} to weigh, "
            "and sees weights after {@count - 1}."
          } else {
            <span class.danger={@was_too_soon}>"Add at least two priorities and one member."</span>
          }
        </p>
        <button class="primary" on.click={start()}>"Start weighing"</button>
      </footer>
    </section>
  </div>
}
