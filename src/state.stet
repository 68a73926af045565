// The stored data, and the rules that every change to it has to follow.
import server/saved_state { Tx }
import server/store

// The name of a form, a file or a cache. It needs no escaping, so it has one spelling in a path.
pub type Name = Text
  where is_name(it),
    "must be 1 to 100 of a-z, 0-9, '.', '_' and '-', and begin with a letter or a digit"

const name_bytes = ascii_set_where(byte => byte is 'a'..='z' | '0'..='9' | '.' | '_' | '-')

fn is_name(text: Str) -> Bool {
  1 <= text.size <= 100
    and text[0] is 'a'..='z' | '0'..='9'
    and text.bytes.all(byte => name_bytes.has(byte))
}

// HTTP's caches treat a year as the longest useful period.
pub type ReuseSeconds = Int where 0 <= it <= 31_536_000

// A form is a group of files: the form itself and its instruction sheets. `reuse_seconds` is how
// long a copy of one may be reused while no change is near.
pub data Form { reuse_seconds: ReuseSeconds }

pub type State { pub forms: store.Table<Text, Form> = store.Table() }
pub State is store.Tables

pub const database = saved_state.Database<State>.new()

pub State is saved_state.Stored {
  fn rules(before: State, after: State, edit tx: Tx) {
    State { forms } = after  // A new table won't compile until it's listed here.

    // Only editors can sign in.
    is_editor = tx.user_id != ""
    edits_nothing = forms.all_changes(before.forms, (_, _, _) => false)
    tx.guard_rule("only editors publish, withdraw or clear anything", is_editor or edits_nothing)
  }
}
