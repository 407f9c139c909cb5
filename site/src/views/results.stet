// The third stage, with the group's weights and its disagreements.
import ../desk
import ../rules/group { Group }
import ../this_tab
import ./disputes { Splits, Spreads }
import ./findings { WeightBars }
import ./members { MemberCircles, MemberTable }

pub view Results() {
  live names = desk.decision.priorities
  live gathered = group.gather(desk.decision)

  <div class="screen">
    <h1>{desk.title}</h1>
    if @gathered is some(found) {
      <GroupWeights names={@names} found={found}/>
      if found.voices.size > 1 {
        <div class="disputes">
          <Spreads names={@names} found={found}/>
          <Splits names={@names} found={found}/>
        </div>
      }
      <MemberTable names={@names} found={found}/>
    } else {
      <section class="card empty">
        <h2>"No weights yet"</h2>
        <p>"They appear once a member's answers connect every priority to the rest."</p>
        <button class="primary" on.click={this_tab.go_to(:weigh)}>"Go on weighing"</button>
      </section>
    }
    for member in desk.decision.members key member.name {
      <MemberCircles names={@names} member={member}/>
    }
  </div>
}

view GroupWeights(names: List<Text>, found: Group) {
  waiting = desk.decision.member_names()
    .filter(name => not found.voices.any(voice => voice.member.name == name))

  <section class="card group">
    <div class="stack">
      <h2>"The group's weights"</h2>
      <p class="muted basis">
        if found.voices is [only] {
          "From the answers of {only.member.name} alone."
        } else {
          "The average of {found.voices.size} members, who each have an equal say."
        }
        if not waiting.is_empty() {
          " Not counted until their answers connect: {waiting.join(", ")}."
        }
      </p>
    </div>
    <div class="stack chart"><WeightBars names={names} found={found.weights}/></div>
  </section>
}
