// The stored data, and the rules that every change to it has to follow.
import error
import server/attachments
import server/saved_state { Tx }
import server/store

// The name of a form, a file or a cache. It needs no escaping, so it has one spelling in a path.
pub type Name = Text
  where is_name(it),
    "must be 1 to 100 of a-z, 0-9, '.', '_' and '-', and begin with a letter or a digit"

const name_bytes = ascii_set_where(byte => byte is 'a'..='z' | '0'..='9' | '.' | '_' | '-')

fn is_name(text: Str) -> Bool {
  1 <= text.size <= 100
    and text[0] is 'a'..='z' | '0'..='9'
    and text.bytes.all(byte => name_bytes.has(byte))
}

// HTTP's caches treat a year as the longest useful period.
pub type ReuseSeconds = Int where 0 <= it <= 31_536_000

// A form is a group of files: the form itself and its instruction sheets. `reuse_seconds` is how
// long a copy of one may be reused while no change is near.
pub data Form { reuse_seconds: ReuseSeconds }

pub type MediaType = Text where it.size <= 255

// One upload of a form's file. `file` is the name that it's downloaded by.
pub data Version { file: Name, media_type: MediaType, content: attachments.File }

pub type State {
  pub forms: store.Table<Text, Form> = store.Table(),
  pub versions: store.Table<(Text, Text), Version> = store.Table(),  // by form and id
}

pub State is store.Tables

pub const database = saved_state.Database<State>.new()

// The quotas on uploads are for each form.
pub const store_options: saved_state.Options = saved_state.Options {
  files: attachments.Options { max_bytes_per_owner: 64 << 30, max_files_per_owner: 10_000 },
}

pub fn State.form(self, name: Str) -> Form {
  @forms.get(name) else fail error.not_found("there's no such form")
}

pub State is saved_state.Stored {
  keeps_files = true

  fn rules(before: State, after: State, edit tx: Tx) {
    State { forms, versions } = after  // A new table won't compile until it's listed here.

    // Only editors can sign in.
    is_editor = tx.user_id != ""
    edits_nothing = forms.all_changes(before.forms, (_, _, _) => false)
      and versions.all_changes(before.versions, (_, _, _) => false)
    tx.guard_rule("only editors publish, withdraw or clear anything", is_editor or edits_nothing)
  }
}
