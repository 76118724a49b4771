// Finds the steps and jumps that no answers lead to, although they're joined to the start.
//
// It tracks which answers each question may have had on arrival at each step, but not which of them
// go together, since that takes exponential time. So what it reports is certainly dead, and it can
// miss something that's only ruled out by how two questions' answers combine.
import bitset { BitSet }
import ./flow
import ./form { Form, Jump }
import ./id { Id }

// `jump` is a position in the question's list, from 0.
pub data JumpAt { question: Id, jump: Int }

pub data Reach { steps: Set<Id>, dead_jumps: List<JumpAt> }

// Every route of `form` has to end, and its jumps have to test choices that exist.
pub fn of_form(form: Form) -> Reach {
  bits = number_answers(form)
  var on_arrival = Map<Id, BitSet>(), dead_jumps = List<JumpAt>()
  on_arrival[form.start] = BitSet.of(bits.map((_, own) => own.unanswered))

  for id in reverse flow.last_to_first(form) {
    question = form.questions.get(id) else continue
    var possible = copy on_arrival.get(id) else continue
    if bits.get(id) is some(own) {
      possible.add_all(own.all)
      if not question.optional { possible.remove(own.unanswered) }
    }

    var is_anyone_left = true
    for at, jump in question.jumps {
      tested = bits[jump.question]
      matching = tested.matching(jump)
      if not (is_anyone_left and possible.has_any(matching)) {
        dead_jumps.push(JumpAt { question: id, jump: at })
        continue
      }

      var jumping = copy possible
      possible.remove_all(matching)
      jumping.remove_all(shared(copy possible, tested.all))
      on_arrival.get_or_insert(jump.to, BitSet()).add_all(jumping)
      is_anyone_left = possible.has_any(tested.all)
    }

    if is_anyone_left {
      on_arrival.get_or_insert(question.next, BitSet()).add_all(possible)
    }
  }

  Reach { steps: Set.of(on_arrival.keys()), dead_jumps }
}

// The bits that stand for one question's answers. One more stands for having skipped or declined
// it, which no jump can tell apart.
type AnswerBits { unanswered: Size, choices: Map<Id, Size>, all: BitSet }

fn AnswerBits.matching(self, jump: Jump) -> BitSet {
  BitSet.of(jump.choices.map(choice => @choices[choice]))
}

// Gives a bit to each answer of each question that a jump tests.
fn number_answers(form: Form) -> Map<Id, AnswerBits> {
  var bits = Map<Id, AnswerBits>(), used: Size = 0
  for _, question in form.questions {
    for jump in question.jumps {
      if bits.has(jump.question) { continue }

      var choices = Map<Id, Size>()
      for at, choice in form.questions[jump.question].choices { choices[choice.id] = used + 1 + at }
      all = BitSet.of(choices.values() + [used])
      bits[jump.question] = AnswerBits { unanswered: used, choices, all }
      used += 1 + choices.size
    }
  }

  bits
}

fn shared(take some_bits: BitSet, others: BitSet) -> BitSet {
  some_bits.retain_all(others)
  some_bits
}
