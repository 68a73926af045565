// The editors' routes for setting up forms.
import json { Json }
import server/http { Request, Response, SignedIn }
import server/verbs { Verbs }
import ./state { database, Form, Name, ReuseSeconds }

pub fn add_routes(edit router: http.Router<Text>) {
  router.write("PUT /forms/:form", set_form)
  router.read("GET /forms", list_forms)
}

data FormSettings is Json { reuse_seconds: ReuseSeconds }
data FormView is Json { name: Text, reuse_seconds: Int }

fn set_form(
  editor: SignedIn<Text>,
  request: Request,
  form: Name,
  settings: FormSettings,
) -> Response {
  database.write(request, editor, (state, _) => {
    state.forms.put(form, Form { reuse_seconds: settings.reuse_seconds })
    http.json_of(200, FormView { name: form, reuse_seconds: settings.reuse_seconds })
  })
}

type PageSize = Int where 1 <= it <= 200
pub data WantedPage is http.Query { from: Text = "", limit: PageSize = 50 }

data FormPage is Json { forms: List<FormView>, next: Text? }

fn list_forms(_: SignedIn<Text>, request: Request, wanted: WantedPage) -> FormPage {
  database.read(request, state => {
    page = state.forms.all().page(wanted.from, wanted.limit, (name, form) => {
      FormView { name, reuse_seconds: form.reuse_seconds }
    })

    FormPage { forms: page.items, next: page.next }
  })
}
