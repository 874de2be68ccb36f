// The routes by which administrators rank the senders' authority over each field.
import error
import json { Json }
import server/http { Request, Response }
import server/verbs { Verbs }
import ./access { Admin, Analyst }
import ./names { Name }
import ./paging { Listing, Paging, page_of_rows }
import ./precedence { Ranks }
import ./state { Ranking, database }

pub fn add_routes(edit router: http.Router<Text>) {
  router.write("PUT /rankings/:field", set)
  router.read("GET /rankings", list)
}

data NewRanking is Json { ranks: Ranks }

data RankingView is Json { field: Text, ranks: Ranks }

// No mapping has to fill the field yet, so that its ranks can be in place before its first value.
fn set(admin: Admin, request: Request, field: Name, new: NewRanking) -> Response {
  database.write(request, admin, (state, _) => {
    if new.ranks.any((inbox, _) => Name.of(inbox) is none or not state.inboxes.has(inbox)) {
      fail error.bad_request("each rank has to be for an existing inbox", code: "unknown_inbox")
    }

    state.rankings.put(field, Ranking { ranks: new.ranks })
    http.json_of(200, RankingView { field, ranks: new.ranks })
  })
}

fn list(_: Analyst, request: Request, paging: Paging) -> Listing<RankingView> {
  database.read(request, state => {
    page_of_rows(state.rankings.all(), paging.from, paging.limit, (field, ranking) => {
      RankingView { field, ranks: ranking.ranks }
    })
  })
}
