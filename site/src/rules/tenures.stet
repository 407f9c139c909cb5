// Tells apart the members who have had the same name, one after another. A name that leaves the
// list begins a new tenure, so whoever has it next can't be taken for whoever had it before.
import json { Json }
import unicode

// How many times the decision has been replaced, and how many times since then the name has left.
pub data Tenure { replacements: Int, departures: Int }
pub Tenure is Ordered

// A name goes by its key, which is the same for each way of spelling it.
pub type Tenures { replacements: Int = 0, departures: Map<Text, Int> = Map() }
pub Tenures is Json

pub fn Tenures.new() -> Tenures { Tenures {} }

pub fn Tenures.current(self, name: Str) -> Tenure { @under(unicode.name_key(name)) }

fn Tenures.under(self, key: Str) -> Tenure {
  Tenure { replacements: @replacements, departures: @departures.get(key) else 0 }
}

// Notes an edit that took the list of members' names from `was` to `now`.
pub fn Tenures.note_edit(edit self, was: [Text], now: [Text]) {
  // No tenure ever comes round again, and one ends just if its name has left.
  claim every key: Text {
    if keys_of(was).has(key) and not keys_of(now).has(key) {
      @under(key) > old @under(key)
    } else {
      @under(key) == old @under(key)
    }
  }

  staying = keys_of(now)
  gone = keys_of(was).filter(key => not staying.has(key))
  for at, departed in gone {
    invariant every key: Text {
      @under(key).replacements == old @replacements
        and @under(key).departures
          == (old @under(key)).departures + gone[..at].count(it => it == key)
    }

    @departures.get_or_insert(departed, 0) += 1
  }
}

fn keys_of(names: [Text]) -> List<Text> { names.map(name => unicode.name_key(name)) }

// Another decision's members are other people, whatever they're called.
pub fn Tenures.note_replacement(edit self) {
  claim every key: Text { @under(key) > old @under(key) }

  @replacements += 1
  @departures.clear()
}
