// Makes a link to the whole decision, or to one member's part of it.
import browser
import icons { Icon }
import router
import widgets/dialog
import ../desk
import ../rules/links

// `member` is the name that's chosen at first, and "" stands for everyone.
pub view ShareDialog(member: Text, on.close) {
  var chosen = member
  live shared = if @chosen.is_empty() { desk.decision } else { desk.decision.only(@chosen) }

  <dialog.Dialog aria-label="Share by link" on.close={on.close()}>
    <div class="screen">
      <h2>"Share by link"</h2>
      <label>
        "What to share"
        <select value={edit @chosen}>
          <option value="">"The whole decision"</option>
          for at, name in desk.decision.member_names() key at {
            <option value={name}>"Only {name}'s part"</option>
          }
        </select>
      </label>
      if @shared.members.is_empty() {
        <p role="alert">"That member is no longer on the list."</p>
        <button type="button" on.click={on.close()}>"Close"</button>
      } else {
        <p class="muted">
          if @chosen.is_empty() {
            "The link holds everyone's answers as they are now. "
            if not @shared.options.is_empty() { "It has the options and scores too. " }
            "To let a member answer on their own device, share only their part."
          } else {
            "{@chosen} can answer from this link, and send a new one back. "
            "Opening a link with their answers adds them to the group's."
            if not desk.decision.options.is_empty() {
              " It leaves out the options and scores, so that they can't sway the answers."
            }
          }
        </p>
        <LinkField key={@chosen} label="Link" code={links.write(@shared)} is_primary={true}>
          <button type="button" on.click={on.close()}>"Close"</button>
        </LinkField>
      }
    </div>
  </dialog.Dialog>
}

// `children` has any other buttons.
pub view LinkField(label: Str, code: Text, is_primary: Bool = false, children: view() = view() {}) {
  var origin = window.origin
  var notice = ""
  live link = "{@origin}{router.url.cut('#').0}#{links.prefix}{code}"

  action copy_link() {
    skip if running

    @notice = if await Clipboard.write(@link) {
      "Copied."
    } else {
      "Please copy it from the field."
    }
  }

  <label>{label} <input readonly value={@link}/></label>
  <div class="row">
    <span role="status">{@notice}</span>
    <div class="row end">
      children()
      <button type="button" class.primary={is_primary} on.click={copy_link()}>
        <Icon name={icons.link}/>"Copy link"
      </button>
    </div>
  </div>
}
