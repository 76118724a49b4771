// Proves that what an author or an outsider reads doesn't depend on anyone's answers. Nothing calls
// this code.
import error
import server/http { SignedIn }
import ./drafts
import ./editions
import ./export
import ./limit
import ./maps
import ./paging
import ./questionnaires
import ./results
import ./span { Span }
import ./state { Role, State }
import ./team
import ./trend

// Every GET route that a member signs in for. Add a case for each new one.
pub type Get =
  | questionnaires(paging.Wanted)
  | team
  | draft
  | editions
  | edition(Int)
  | limit
  | comparison(Span)
  | trend(Span)
  | export(Span, export.Wanted)
  | responses(Int, paging.Wanted)

type Reply =
  | questionnaires(questionnaires.Summaries)
  | team(List<(Text, Role)>)
  | draft(drafts.DraftView)
  | editions(editions.Summaries)
  | edition(editions.EditionView)
  | limit(limit.Limit)
  | comparison(maps.ComparisonView)
  | trend(trend.TrendView)
  | export(export.Page)
  | responses(results.Responses)
  | refused(error.Error)

fn reply_to(state: State, caller: SignedIn<Text>, id: Str, get: Get) -> Reply fails nothing {
  {
    match get {
      :questionnaires(wanted) =>
        Reply.questionnaires(questionnaires.list_for(state, caller, wanted))
      :team => :team(team.roles_for(state, caller, id))
      :draft => :draft(drafts.view_for(state, caller, id))
      :editions => :editions(editions.list_for(state, caller, id))
      :edition(number) => :edition(editions.view_for(state, caller, id, number))
      :limit => :limit(limit.view_for(state, caller, id))
      :comparison(span) => :comparison(maps.between(state, caller, id, span))
      :trend(span) => :trend(trend.view_for(state, caller, id, span))
      :export(span, wanted) => :export(export.page_for(state, caller, id, span, wanted))
      :responses(number, wanted) =>
        :responses(results.responses_for(state, caller, id, number, wanted))
    }
  } catch refusal {
    :refused(refusal)
  }
}

// Replacing all of the responses and tallies changes no reply or refusal about questionnaire `id`,
// unless the caller is its lead or its analyst.
pub fn answers_change_no_reply(
  edit state: State,
  caller: SignedIn<Text>,
  id: Str,
  get: Get,
  other: State,
) -> ProofOnly<Bool> fails nothing {
  claim result

  // This doesn't ask access.stet, or a mistake there would change the rule along with the code.
  if state.team.get((id, caller.id)) is some(:lead | :analyst) { return proof_only(true) }

  before = reply_to(state, caller, id, get)
  state.take_answers_from(other)
  after = reply_to(state, caller, id, get)
  proof_only(identical(before, after))
}
