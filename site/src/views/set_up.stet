// The first stage, where the decision, its priorities and its members get their names.
import unicode
import ../desk
import ../rules/decision { max_title_length }
import ./name_list { NameList, NewName }

pub view SetUp() {
  var new_priority = NewName {}
  var new_member = NewName {}

  <div class="screen">
    <section class="card form">
      <label class="title">
        <span>"What are you deciding?"</span>
        <input
          placeholder="Choosing our next office"
          maxlength={max_title_length}
          value={desk.decision.title}
          on.change={desk.change(it => it.title = unicode.trim(value))}
        />
      </label>
      <NameList kind={:priority} names={desk.decision.priorities} draft={edit @new_priority}/>
      <NameList kind={:member} names={desk.decision.member_names()} draft={edit @new_member}/>
    </section>
  </div>
}
