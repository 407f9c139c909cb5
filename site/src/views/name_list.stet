// The list of priorities, members or options, whose names can be added, changed and removed.
import avatar { Avatar }
import icons { Icon }
import widgets/toasts
import ../desk
import ../rules/answers { max_priorities }
import ../rules/naming { Refusal, max_name_length }
import ../rules/scores { max_options }

pub table Kind | heading: Str            | hint: Str {
  priority     | "What matters?"         | "A priority, such as Cost"
  member       | "Who has a say?"        | "A name, starting with yours"
  option       | "What are the options?" | "An option, such as Van"
}

// What's in the field at the end of the list, and why it was last refused.
pub data NewName { text: Text = "", refusal: Refusal? = none }

pub fn add(kind: Kind, typed: Str) -> NewName {
  desk.change(it => match kind {
    :priority => it.add_priority(typed)
    :member => it.add_member(typed)
    :option => it.add_option(typed)
  }) catch refusal {
    return NewName { text: typed, refusal }
  }

  NewName {}
}

fn rename(kind: Kind, at: Size, typed: Str) {
  match kind {
    :priority => desk.change(it => it.rename_priority(at, typed))
    :member => desk.rename_member(at, typed)
    :option => desk.change(it => it.rename_option(at, typed))
  } catch refusal {
    toasts.show(explain(kind, refusal), kind: :error)
  }
}

fn remove(kind: Kind, at: Size, name: Str) {
  desk.change(it => match kind {
    :priority => it.remove_priority(at)
    :member => it.remove_member(at)
    :option => it.remove_option(at)
  })

  lost = match kind {
    :option => "scores"
    :priority if not desk.decision.options.is_empty() => "answers and scores"
    else => "answers"
  }

  toasts.show("Removed {name}, with any {lost}. If that was a mistake, try Undo now.")
}

fn explain(kind: Kind, refusal: Refusal) -> Text {
  match refusal {
    :blank => "A name can't be blank."
    :too_long => "Keep it to {max_name_length} characters."
    :taken => "That name is already on the list."
    :too_many if kind == :option => "There's room for {max_options} options at most."
    :too_many => "There's room for {max_priorities} priorities at most."
  }
}

pub view NameList(kind: Kind, names: List<Text>, edit draft: NewName) {
  <div class="names of-{kind.name}">
    <h2>{kind.heading}</h2>
    <ul tabindex="-1">
      for at, name in names key at { <Row kind={kind} at={at} name={name} names={names}/> }
    </ul>
    <form on.submit={@draft = add(kind, @draft.text)}>
      <input
        aria-label="New {kind.name}"
        placeholder={kind.hint}
        value={@draft.text}
        on.input={@draft = NewName { text: value }}
      />
      <button aria-label="Add {kind.name}"><Icon name={icons.plus}/>"Add"</button>
    </form>
    if @draft.refusal is some(refusal) {
      <p class="danger" role="alert">{explain(kind, refusal)}</p>
    }
  </div>
}

// It has the old name, since another tab may move or remove that while the new one is being typed.
data Renaming { was: Text, text: Text }

view Row(kind: Kind, at: Size, name: Text, names: List<Text>) {
  var renaming: Renaming? = none

  fn save() {
    typed = @renaming.take() else return
    if names.find(typed.was) is some(position) { rename(kind, position, typed.text) }
  }

  <li>
    match kind {
      :priority => <span class="swatch tone-{at}"></span>
      :member => <Avatar name={name}/>
      :option => {}
    }
    <input
      aria-label="Rename {name}"
      value={@renaming?.text else name}
      on.input={@renaming = Renaming { was: @renaming?.was else name, text: value }}
      on.change={save()}
      on.blur={@renaming = none}
    />
    <button
      class="ghost icon"
      aria-label="Remove {name}"
      on.click={
        // The second half of a double click would land on the row that moves up.
        if event.click_count <= 1 { remove(kind, at, name) }
      }
    >
      <Icon name={icons.x}/>
    </button>
  </li>
}
