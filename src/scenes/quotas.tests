// The limits on the memory that a member's forms, or a questionnaire's, may take.
import server/scenarios { Reply }
import /src/samples { consent, long_form, pets, travel, wide_form }
import ./support/harness { restart, sign_up, with_server }
import ./support/study { approval_of, edit_of, new_study, solo_study }

with scenarios

fn is_out_of_room(reply: Reply, what: Str) -> Bool {
  reply.status() == 409 and reply.text_at("message").starts_with("{what} is full")
}

test "one account can't use up the memory that everyone's answers need" {
  set_time_limit(2m)
  with_server(() => {
    (study, greedy) = (new_study("ann"), new_study("bo"))
    quotes = `{{0}}`.repeat(400)
    expect greedy.save(long_form("\"text\":\"{quotes}\"")).status() == 200

    // Each of these small requests stores over 10 MB.
    var revision = 1
    while greedy.lead.post("{greedy.path}/editions", approval_of(revision)).status() == 201 {
      expect revision < 25
      revision += 1
    }

    restart()
    refused = greedy.lead.post("{greedy.path}/editions", approval_of(revision))
    expect refused.status() == 409 and refused.contains("no room")
    expect greedy.save(travel).status() == 200
    expect greedy.begin().choose("0", "a").status() == 200
    expect study.publish(travel).status() == 201
    study.begin().finish("walk")
  })
}

test "a colleague's editions use up his own quota and the questionnaire's, and not its creator's" {
  set_time_limit(10m)
  with_server(() => {
    (ann, bob, cyd) = (sign_up("ann"), sign_up("bob"), sign_up("cyd"))
    (small, large) = (solo_study(ann), wide_form())
    expect small.publish(pets()[0]).status() == 201
    taken = solo_study(ann).hand_over(bob)
    var revision = taken.save(large).int_at("revision")
    while bob.post("{taken.path}/editions", approval_of(revision)).status() == 201 { revision += 1 }
    expect revision < 100

    for form in [consent, travel] {
      expect small.publish(form).status() == 201
      expect solo_study(ann).publish(large).status() == 201
      if form == consent { restart() }
    }

    expect bob.put("{taken.path}/team/cyd", `{"role":"lead"}`).status() == 200
    refused = cyd.post("{taken.path}/editions", approval_of(revision))
    expect is_out_of_room(refused, "This questionnaire")
    expect cyd.delete("{taken.path}/team/bob").status() == 204

    own = solo_study(bob)
    expect own.save(large).status() == 200
    expect is_out_of_room(bob.post("{own.path}/editions", approval_of(1)), "Your quota")
    expect cyd.put("{taken.path}/draft", edit_of(revision, travel)).status() == 200
  })
}
