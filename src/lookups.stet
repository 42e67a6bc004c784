// The routes that tell parents their schools, officially or under a proposal. Each only passes its
// inputs to answers.stet, which the proofs cover.
import error
import server/http { Anyone, IfSignedIn, Request }
import server/saved_state
import server/verbs { Verbs }
import ./access
import ./answers { Address, Family, Forecasts, Schools }
import ./official { Official }
import ./state { database, State }

pub fn add_routes(edit router: http.Router<Text>) {
  router.read("GET /official/schools", official_schools)
  router.read("GET /plans/:id/schools", preview_schools)

  // These only read. They're POSTs to keep children's details out of URLs.
  router.read("POST /official/forecast", official_forecast)
  router.read("POST /plans/:id/forecast", preview_forecast)
}

// These two reply with just what the saved official record gives. `State.rules` proves that only an
// adoption, an addition or a withdrawal changes that record, so a proposal can't change their
// replies.
fn official_schools(_: Anyone, request: Request, address: Address) -> Schools {
  claim never uses saved_state.Store except [read_official]
  claim if succeeds {
    any saved_state.Store<State>.state returned saved {
      any Clock.now returned at {
        any answers.official_schools(record, asked, asked_at) returned reply {
          identical(record, saved.official)
            and asked == address
            and asked_at == at
            and reply == result
        }
      }
    }
  }

  now = Clock.now()
  read_official(request, official => answers.official_schools(official, address, now))
}

fn official_forecast(_: Anyone, request: Request, family: Family) -> Forecasts {
  claim never uses saved_state.Store except [read_official]
  claim if succeeds {
    any saved_state.Store<State>.state returned saved {
      any Clock.now returned at {
        any answers.official_forecast(record, asked, asked_at) returned reply {
          identical(record, saved.official)
            and asked == family
            and asked_at == at
            and reply == result
        }
      }
    }
  }

  now = Clock.now()
  read_official(request, official => answers.official_forecast(official, family, now))
}

// `answer` is shown nothing else, so not even a refusal can depend on a proposal.
fn read_official<T: Copy + Owned>(
  request: Request,
  answer: pure fn(Official) -> T fails error.Error,
) -> T {
  database.read(request, state => answer(state.official))
}

fn preview_schools(
  visitor: IfSignedIn<Text>,
  request: Request,
  id: Str,
  address: Address,
) -> Schools {
  (viewer, now) = (access.viewer_for(visitor), Clock.now())
  database.read(request, state => answers.preview_schools(state, viewer, id, address, now))
}

fn preview_forecast(
  visitor: IfSignedIn<Text>,
  request: Request,
  id: Str,
  family: Family,
) -> Forecasts {
  (viewer, now) = (access.viewer_for(visitor), Clock.now())
  database.read(request, state => answers.preview_forecast(state, viewer, id, family, now))
}
