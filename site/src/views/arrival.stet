// Opens the decision in a link, and asks first if that would change someone's work.
import router
import widgets/dialog
import widgets/toasts
import ../desk
import ../rules/decision { Decision }
import ../rules/links { Offer }

pub view Arrival() {
  var arrived: Decision? = none

  task read_address {
    restart on router.fragment()

    fragment = router.fragment()
    code = fragment.strip_prefix(links.prefix) else return

    // Otherwise a reload would open the link again.
    router.replace("#")
    match links.read(code) {
      none =>
        toasts.show("That link is damaged. It may have been cut short.", kind: :error, duration: 0s)
      some(theirs) => if desk.has_own_work { @arrived = theirs } else { open(theirs) }
    }
  }

  if @arrived is some(theirs) {
    <Choice key={links.write(theirs)} theirs={theirs} on.close={@arrived = none}/>
  }
}

fn open(theirs: Decision) {
  has_results =
    theirs.members.size > 1 and theirs.members.any(member => not member.answers.is_empty())
  desk.open(theirs, if has_results { :results } else { :weigh })
}

view Choice(theirs: Decision, on.close) {
  var declined = List<Text>()
  live offers = links.offers(desk.decision, theirs)
  live accepted = (@offers else []).filter(offer => not @declined.has(offer.member.name))

  fn add_answers() {
    members = @accepted.map(offer => offer.member)
    desk.change(it => {
      for member in members { it.adopt(member) }
    })

    desk.go_to(:results)
    on.close()
  }

  fn replace_mine() {
    open(theirs)
    on.close()
  }

  <dialog.AlertDialog aria-label="A shared link" on.close={on.close()}>
    <div class="screen">
      <h2>
        if theirs.title.is_empty() { "A shared link" } else { "A link to “{theirs.title}”" }
      </h2>
      match @offers {
        none => <p>
          "Its priorities are different from yours, so its answers can't be added to yours."
        </p>
        some(found) if found.is_empty() => <p>"You already have all of its answers."</p>
        some(found) => <OfferList offers={found} declined={edit @declined}/>
      }
      <div class="row">
        <button type="button" on.click={on.close()}>"Cancel"</button>
        <button type="button" class="end" on.click={replace_mine()}>"Replace my decision"</button>
        if not @accepted.is_empty() {
          <button type="button" class="primary" on.click={add_answers()}>"Add answers"</button>
        }
      </div>
    </div>
  </dialog.AlertDialog>
}

view OfferList(offers: List<Offer>, edit declined: List<Text>) {
  for at, offer in offers key at {
    name = offer.member.name
    <label>
      <input
        type="checkbox"
        checked={not @declined.has(name)}
        on.change={
          if checked { @declined.retain(other => other != name) } else { @declined.push(name) }
        }
      />
      {describe(offer)}
    </label>
  }
}

fn describe(offer: Offer) -> Text {
  brought = "{offer.member.name}: {offer.member.answers.size.with_noun("answer", "answers")}"
  if offer.changes == 0 { brought } else { "{brought}, changing {offer.changes} here" }
}
