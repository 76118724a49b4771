// These tests run the real server on a simulated network, disk and clock.
import server/scenarios { TestClient, anonymous, as_user }

with scenarios

fn with_server(scenario: fn()) { scenarios.run(main, scenario) }

fn sign_up(name: Str) -> TestClient {
  as_user(name).with_login(anonymous().post("/join", "name={name}&password={name}+password", :form))
}

test "a member creates a questionnaire, and a guest can't" {
  with_server(() => {
    ann = sign_up("ann")
    expect ann.post("/questionnaires", `{"title":"Travel"}`).text_at("title") == "Travel"
    expect ann.post("/questionnaires", `{"title":""}`).status() == 400
    expect anonymous().post("/questionnaires", `{"title":"Travel"}`).status() == 401
  })
}
