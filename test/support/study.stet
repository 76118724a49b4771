// A questionnaire on the built server. Its lead has no other, and so has a whole quota for it.
import json
import web
import ./forms { Form }
import ./server { call }

pub const most_editions = 200

// `revision` is the draft's, and `editions` is how many have been published.
pub type Study { api: web.Client, id: Text, revision: Int = 0, pub readonly editions: Int = 0 }

// `lead` is the name for a new account.
pub fn Study.new(lead: Str) -> Study {
  api = server.join(lead)
  id = call(api, 201, "POST", "/questionnaires", `{"title":"Large"}`).at("id").text()
  Study { api, id }
}

pub fn Study.save(edit self, form: Form) {
  body = json.object().put("revision", @revision).put("form", form).finish()
  @revision = call(@api, 200, "PUT", "/questionnaires/{@id}/draft", body).at("revision").int()
}

pub fn Study.draft(self) -> json.Tree { call(@api, 200, "GET", "/questionnaires/{@id}/draft") }

// Saves `form`, and makes this many editions of it.
pub fn Study.publish(edit self, form: Form, times: Int = 1) {
  @save(form)
  for _ in 0..times {
    approval = json.object().put("revision", @revision).finish()
    @editions =
      call(@api, 201, "POST", "/questionnaires/{@id}/editions", approval).at("edition").int()
    @revision += 1
  }
}

// Finishes a response. `answer_at` is given how many questions came before, and returns a body.
pub fn Study.respond<E>(self, answer_at: fn(Int) -> Text fails E) {
  var prompt = call(@api, 201, "POST", "/questionnaires/{@id}/responses", `{}`), answered = 0
  token = copy prompt.at("token").text()
  while not prompt.at("finished").bool() {
    answer = answer_at(answered)
    prompt = call(@api, 200, "PUT", "/responses/{token}/answers/{prompt.at("step").text()}", answer)
    answered += 1
  }
}

pub fn Study.comparison(self, from: Int, to: Int) -> json.Tree {
  call(@api, 200, "GET", "/questionnaires/{@id}/comparison?from={from}&to={to}")
}

// The trend of editions 1 to `last`. It isn't parsed, so that a script can time just the request.
pub fn Study.trend(self, last: Int) -> web.Response {
  @api.get("/questionnaires/{@id}/trend?first=1&last={last}")
}

// The questions in the trend of every edition.
pub fn Study.trend_questions(self) -> List<json.Tree> {
  @trend(@editions).parse_json<json.Tree>().at("questions").decode<List<json.Tree>>()
}

// The text of each page of the export of every edition.
pub fn Study.pages(self) -> List<Text> {
  var pages = List<Text>(), from = ""
  loop {
    page = @api.get("/questionnaires/{@id}/export?first=1&last={@editions}&from={from}")
    pages.push(page.text())
    from = page.header("next") else return pages
  }
}
