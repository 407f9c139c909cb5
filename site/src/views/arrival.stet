// Opens the decision in a link, and asks first if that would change someone's work.
import router
import widgets/dialog
import widgets/toasts
import ../desk
import ../rules/decision { Decision }
import ../rules/links
import ../rules/matching { Matches }
import ../rules/naming { find_name }
import ../rules/offers { Change, Offer, Ticks }
import ../rules/replies
import ../rules/wording
import ../this_tab
import ./replacing { ReplaceOffer }

pub view Arrival() {
  var arrived: Decision? = none

  task read_address {
    restart on router.fragment()

    fragment = router.fragment()
    code = fragment.strip_prefix(links.prefix) else return

    // Otherwise a reload would open the link again.
    router.replace("#")
    match links.read(code) {
      none =>
        toasts.show("That link is damaged. It may have been cut short.", kind: :error, duration: 0s)
      some(theirs) => if desk.has_own_work { @arrived = theirs } else { open(theirs) }
    }
  }

  if @arrived is some(theirs) {
    <Choice key={links.write(theirs)} theirs={theirs} on.close={@arrived = none}/>
  }
}

fn open(theirs: Decision) {
  has_results =
    theirs.members.size > 1 and theirs.members.any(member => not member.answers.is_empty())
  desk.open(theirs, if has_results { :results } else { :weigh })
}

view Choice(theirs: Decision, on.close) {
  var matches = Matches()
  var ticks = Ticks()
  live positions = matching.positions_in(desk.decision, theirs, @matches)
  live offered = offers.find(desk.decision, theirs, @matches)
  live has_a_pair = matching.has_a_pair(@positions)

  fn add_answers() {
    (sent, chosen, ticked) = (theirs, @matches, @ticks)
    desk.change(it => replies.add(edit it, sent, chosen, ticked))
    this_tab.go_to(:results)
    on.close()
  }

  fn replace_mine() {
    open(theirs)
    on.close()
  }

  <dialog.AlertDialog aria-label="A shared link" on.close={on.close()}>
    <div class="screen">
      <h2>
        if theirs.title.is_empty() { "A shared link" } else { "A link to “{theirs.title}”" }
      </h2>
      <MatchList sent={theirs.priorities} positions={@positions} matches={edit @matches}/>
      <OfferList offered={@offered} ticks={edit @ticks}/>
      if not @has_a_pair {
        <p>"Nothing can be added unless two of its priorities match yours."</p>
      } else if @offered.is_empty() {
        <p>"You already have all of its answers."</p>
      }
      if not theirs.options.is_empty() {
        <p>"Adding answers won't bring the link's options and scores."</p>
      }
      <div class="row">
        <button type="button" on.click={on.close()}>"Cancel"</button>
        if @has_a_pair and @offered.any(offer => offer.is_ticked(@ticks)) {
          <button type="button" class="primary end" on.click={add_answers()}>"Add answers"</button>
        }
      </div>
      <ReplaceOffer on.replace={replace_mine()}/>
    </div>
  </dialog.AlertDialog>
}

view MatchList(sent: List<Text>, positions: List<Size?>, edit matches: Matches) {
  names = desk.decision.priorities

  for at, name in sent key at {
    if find_name(names, name) is not none { continue }
    <label>
      "{name} isn't on your list"
      <select
        value={positions[at].map(position => names[position]) else ""}
        on.change={
          if value.is_empty() { _ = @matches.swap_remove(name) } else { @matches[name] = value }
        }
      >
        <option value="">"Leave out"</option>
        for position, here in names key here {
          if positions[at] == position or not positions.has(Size(position)) {
            <option value={here}>{here}</option>
          }
        }
      </select>
    </label>
  }
}

view OfferList(offered: List<Offer>, edit ticks: Ticks) {
  for at, offer in offered key at {
    <label>
      <input
        type="checkbox"
        aria-describedby={if offer.is_new { "newcomer-{at}" } else { none }}
        checked={offer.is_ticked(@ticks)}
        on.change={@ticks[offer.member.name] = if checked { offer.tick() } else { :cleared }}
      />
      {describe(offer)}
    </label>
    if offer.is_new {
      <p class="newcomer" id="newcomer-{at}">
        "{offer.member.name} isn't on your list. Ticking adds another member."
      </p>
    }
    if not offer.changes.is_empty() { <ChangeList changes={offer.changes}/> }
  }
}

view ChangeList(changes: List<Change>) {
  names = desk.decision.priorities

  <ul class="changes">
    for at, change in changes key at {
      <li>
        <p><b>"Here: "</b> {wording.said(names, change.here)}</p>
        <p><b>"In the link: "</b> {wording.said(names, change.sent)}</p>
      </li>
    }
  </ul>
}

fn describe(offer: Offer) -> Text {
  coming_in = offer.member.answers.size.with_noun("answer", "answers")
  left_out = if offer.left_out == 0 { "none" } else { "{offer.left_out}" }
  brought = "{offer.member.name}: {coming_in} coming in, {left_out} left out"
  if offer.changes.is_empty() { brought } else { "{brought}, changing {offer.changes.size} here" }
}
