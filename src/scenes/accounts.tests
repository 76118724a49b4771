// Joining, with and without a join code, and logging out.
import tasks
import server/scenarios { anonymous, as_user, checkpoint, count_writes_containing, Reply, wait }
import ./support/harness {
  is_before, login_of, refusal, restart, Seconds, server_time, sign_up, with_server, with_settings,
}

with scenarios

const join_code = "fieldwork-2027"

fn with_join_code(scenario: fn()) { with_settings(["JOIN_CODE={join_code}"], scenario) }

fn join_with(code: Str) -> Reply {
  anonymous().with_header("Join-Code", code).post("/join", login_of("ann"))
}

fn is_slowed(reply: Reply) -> Bool {
  reply.status() == 429 and reply.header("retry-after").to_int() is some(1..=180)
}

type Code = right | wrong | missing | twice

fn join_from(address: Str, code: Code, login: Str) -> Reply {
  client = anonymous().with_header("X-Forwarded-For", address)
  match code {
    :right => client.with_header("Join-Code", join_code).post("/join", login)
    :wrong => client.with_header("Join-Code", "4821").post("/join", login)
    :missing => client.post("/join", login)
    // A client sends only one header of each name.
    :twice => {
      lines = [
        "POST /join HTTP/1.1",
        "Host: 127.0.0.1",
        "X-Forwarded-For: {address}",
        "Join-Code: 4821",
        "Join-Code: {join_code}",
        "Content-Type: application/json",
        "Content-Length: {login.size}",
      ]

      replies = scenarios.write("twice", "{lines.join("\r\n")}\r\n\r\n{login}", 10ms)
      scenarios.close("twice")
      replies[0]
    }
  }
}

test "joining needs the join code, which goes nowhere, and logging in doesn't" {
  with_join_code(() => {
    since = checkpoint()
    expect refusal(anonymous().post("/join", login_of("ann"))) == :not_invited
    expect refusal(join_with("fieldwork")) == :not_invited
    expect anonymous().post("/login", login_of("ann")).status() == 401

    expect join_with(join_code).text_at("name") == "ann"

    // A stranger isn't told that the name is taken.
    expect refusal(join_with("fieldwork")) == :not_invited
    restart()
    ann = as_user("ann").with_login(anonymous().post("/login", login_of("ann")))
    expect ann.get("/questionnaires").status() == 200
    expect since.places_reached("fieldwork").is_empty()
    expect count_writes_containing("fieldwork") == 0
  })
}

test "no part of the join code will do, and nor will anything that contains it" {
  with_join_code(() => {
    for at in 0..join_code.size {
      (head, tail) = (join_code[..at], join_code[at + 1..])
      for wrong in ["{head}", "{tail}", "{head}x{tail}"] {
        expect refusal(join_with(wrong)) == :not_invited
      }

      wait(3m * 3)  // for those guesses to come back
    }

    for wrong in ["{join_code}x", "x, {join_code}", join_code.upper_ascii()] {
      expect refusal(join_with(wrong)) == :not_invited
    }
  })
}

test "a code that's sent twice is a wrong one, even if one of the two is right" {
  with_join_code(() => {
    expect refusal(join_from("192.0.2.0", :twice, login_of("ann"))) == :not_invited
  })
}

test "an address has 20 wrong codes, and then can't join until it has regained one" {
  with_settings(["JOIN_CODE=4821"], () => {
    invited = anonymous().with_header("Join-Code", "4821")
    joins = tasks.map_index(25, i => invited.post("/join", login_of("member{i}")))
    expect joins.all(reply => reply.status() == 200)

    guesses = tasks.map_index(30, i => join_with("{i}"))
    expect guesses.count(reply => refusal(reply) == :not_invited) == 20
      and guesses.count(is_slowed) == 10
    expect is_slowed(invited.post("/join", login_of("eve")))
    expect anonymous().post("/login", login_of("eve")).status() == 401
    expect anonymous().post("/login", login_of("member0")).status() == 200

    wait(3m)
    expect invited.post("/join", login_of("eve")).text_at("name") == "eve"
  })
}

test "with no join code, wrong ones aren't counted" {
  with_server(() => {
    stranger = anonymous().with_header("Join-Code", "wrong")
    for i in 0..25 {
      expect stranger.post("/join", login_of("member{i}")).status() == 200
    }
  })
}

test "an empty join code lets anyone join" {
  with_settings(["JOIN_CODE="], () => {
    expect sign_up("bo").get("/questionnaires").status() == 200
    expect join_with("anything").text_at("name") == "ann"
  })
}

type Tries = Int where 1 <= it <= 25
type Knock = tries(Code, count: Tries, is_at_home: Bool) | pause(Seconds)
type Knocks = List<Knock> where it.size <= 8

test "whatever each address sends and whenever, it learns of a code only while it has a guess" (
  knocks: Knocks,
) {
  set_time_limit(5m)
  with_settings(["JOIN_CODE={join_code}", "STET_BEHIND_PROXY=http"], () => {
    // When each address will have all of its guesses again.
    var whole_at = [Moment.epoch(); 2], members = 0

    // The drawn knocks come when one address has a single guess, and again once it has none.
    for knock in [Knock.tries(:wrong, 19, true)] + knocks + [:tries(:wrong, 21, true)] + knocks {
      match knock {
        :pause(seconds) => wait(1s * seconds)
        :tries(code, count, is_at_home) => for _ in 0..count {
          place = Int(is_at_home)
          has_no_guess = is_before(whole_at[place] - 3m * 19)
          now = server_time()
          reply = join_from("192.0.2.{place}", code, login_of("member{members}"))
          if has_no_guess {
            expect is_slowed(reply)
          } else if code is :right {
            expect reply.status() == 200  // So no refusal has taken the name.
            members += 1
          } else {
            expect refusal(reply) == :not_invited
            whole_at[place] = max(whole_at[place], now) + 3m
          }
        }
      }
    }
  })
}

test "logging out ends just that session, and the health check needs none" {
  with_server(() => {
    first = as_user("ann").with_login(anonymous().post("/join", login_of("ann")))
    second = as_user("ann").with_login(anonymous().post("/login", login_of("ann")))
    expect second.post("/logout", "").status() == 204
    restart()
    expect second.get("/questionnaires").status() == 401
    expect first.get("/questionnaires").status() == 200
    expect anonymous().get("/healthz").status() == 200
  })
}
