// Starts, calls and stops the built server, for the scripts in test/. Each of those starts in an
// empty folder, with the program in PROGRAM and its address in URL.
import exec
import json
import settings
import web

// It returns once the server says that it's ready.
pub fn start() -> exec.Child {
  program = settings.program("PROGRAM") else panic("PROGRAM isn't set")
  options = exec.Start { output: :pipe, error: :inherit, overrides: exec.any_environment() }
  :started(child) = exec.start(program, options) else panic("the server didn't start")
  if Exec.stream(child, :output)?.next() is none { panic("the server didn't start") }
  child
}

pub fn stop(child: exec.Child) {
  if exec.stop(child, :term, 10s) is not :exited(0) { panic("the server didn't stop cleanly") }
}

pub fn kill(child: exec.Child) { _ = exec.stop(child, :kill, 0s) }

fn address() -> Url { settings.url("URL") else panic("URL isn't set") }

pub fn guest() -> web.Client { web.Client { site: web.site(address()) } }

pub fn join(name: Str) -> web.Client { sign_in("/join", name) }

pub fn log_in(name: Str) -> web.Client { sign_in("/login", name) }

fn sign_in(path: Url, name: Str) -> web.Client {
  login = json.object().put("name", name).put("password", "a long password").finish()
  session = call(guest(), 200, "POST", path, login)
  web.Client { ..guest(), auth: web.bearer_from_secret(session.at("token").text(), address()) }
}

// Panics unless the reply has this status.
pub fn call(api: web.Client, status: Int, method: Str, path: Url, body: Str? = none) -> json.Tree {
  var request = web.Request { method }
  if body is some(text) { request.body = :json(text) }
  :response(reply) = api.send(path, request) else panic("there was no reply")
  if reply.status != status { panic("expected {status}, and got {reply.status}") }
  reply.parse_json<json.Tree>()
}
