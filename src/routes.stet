// The HTTP routes. Nobody signs in, and a lab's consoles may share one address, so no route has a
// rate limit.
import codec
import error
import json { Json }
import server/http { Anyone, Created, NoLimit, Reply, Request, Response }
import server/rules
import server/verbs { Verbs }
import ./evidence { Outcome }
import ./exclusion { Reason, Target }
import ./hunt { Build, Hunt, Settings, max_builds }
import ./lab
import ./state { database }
import ./trial { ConsoleName, Trial }
import ./views

pub fn add_routes(edit router: http.Router<()>) {
  router.write("POST /hunts", open_hunt)
  router.read("GET /hunts", list_hunts)
  router.read("GET /hunts/:id", show_hunt)
  router.read("GET /hunts/:id/builds", list_builds)
  router.read("GET /hunts/:hunt_id/trials", list_trials)
  router.write("POST /hunts/:id/close", close_hunt)
  router.write("POST /hunts/:hunt_id/trials", claim_trial)
  router.write("PUT /trials/:id/result", report_result)
  router.read("GET /hunts/:hunt_id/exclusions", list_exclusions)
  router.read("GET /hunts/:hunt_id/consoles", list_consoles)

  // A console with results for 5,000 builds takes most of the usual 250 ms, even on a fast machine.
  router.with(http.Options { cpu: 10s }, group => {
    group.write("POST /hunts/:hunt_id/exclusions", exclude)
    group.write("POST /exclusions/:id/lift", lift)
  })
}

// allow(mass-assignment): the engineer chooses every one of the settings.
fn open_hunt(_: Anyone<NoLimit>, request: Request, settings: Settings) -> Response {
  database.write(request, rules.no_caller(), (state, tx) => {
    id = tx.new_id()
    hunt = Hunt { settings, opened_at: tx.now }
    state.hunts.insert(id, hunt)
    Created(views.hunt_view(state, id, hunt)).respond()
  })
}

type PageSize = Int where 1 <= it <= 100
data PageQuery is http.Query { from: Text = "", limit: PageSize = 50 }

data HuntPage { hunts: List<views.HuntView>, next: Text? }
HuntPage is Json { writes_null = true }

fn list_hunts(_: Anyone, request: Request, query: PageQuery) -> HuntPage {
  database.read(request, state => {
    newest_first = state.hunts.all().reversed()
    page = newest_first.page(
      query.from,
      query.limit,
      (id, hunt) => some(views.hunt_view(state, id, hunt)),
    )
    HuntPage { hunts: page.items, next: page.next }
  })
}

type SuspectLimit = Int where 1 <= it <= max_builds
data ReportQuery is http.Query { suspects: SuspectLimit = 10 }

fn show_hunt(_: Anyone, request: Request, id: Str, query: ReportQuery) -> views.HuntReport {
  claim if succeeds {
    any views.hunt_report(_, hunt_id, limit, at) returned report {
      hunt_id == id
        and limit == query.suspects
        and identical(result, report)
        and any Clock.now() returned time { at == time }
    }
  }

  now = Clock.now()
  database.read(request, state => views.hunt_report(state, id, query.suspects, now))
}

fn list_builds(_: Anyone, request: Request, id: Str) -> views.BuildList {
  claim if succeeds {
    any views.build_list(_, hunt_id, at) returned list {
      hunt_id == id and identical(result, list) and any Clock.now() returned time { at == time }
    }
  }

  now = Clock.now()
  database.read(request, state => views.build_list(state, id, now))
}

data TrialsQuery is http.Query {
  build: Build?,
  console: ConsoleName?,
  outcome: Outcome?,
  from: Text = "",
  limit: PageSize = 50,
}

fn TrialsQuery.matches(self, trial: Trial) -> Bool {
  (@build is none or trial.build == @build)
    and (@console is none or trial.console == @console)
    and (@outcome is none or trial.report?.outcome == @outcome)
}

data TrialPage { trials: List<views.TrialView>, next: Text? }
TrialPage is Json { writes_null = true }

fn list_trials(_: Anyone, request: Request, hunt_id: Str, query: TrialsQuery) -> TrialPage {
  database.read(request, state => {
    if not state.hunts.has(hunt_id) { fail error.not_found() }
    candidates = match (query.build, query.console, query.outcome) {
      (some(build), _, _) => state.trials.all_with_key(it => it.build, (hunt_id, build))
      (none, some(console), some(outcome)) =>
        state.trials.all_with_key(it => it.console_outcome, (hunt_id, console, outcome.name))
      (none, some(console), none) => state.trials.all_with_key(it => it.console, (hunt_id, console))
      (none, none, some(outcome)) =>
        state.trials.all_with_key(it => it.outcome, (hunt_id, outcome.name))
      (none, none, none) => state.trials.all_with_key(it => it.hunt, hunt_id)
    }

    page = candidates.page(query.from, query.limit, (id, trial) => {
      if query.matches(trial) { some(views.trial_view(state, id, trial)) } else { none }
    })

    TrialPage { trials: page.items, next: page.next }
  })
}

fn close_hunt(_: Anyone<NoLimit>, request: Request, id: Str) -> Response {
  database.write(request, rules.no_caller(), (state, tx) => {
    hunt = lab.close_hunt(edit state, id, tx.now)
    http.json_of(200, views.hunt_view(state, id, hunt))
  })
}

data Claim is Json { console: ConsoleName, installed: Build? }

// The build is chosen inside the change, so consoles that ask together see each other's trials.
fn claim_trial(_: Anyone<NoLimit>, request: Request, hunt_id: Str, sent: Claim) -> Response {
  database.write(request, rules.no_caller(), (state, tx) => {
    id = tx.new_id()
    trial = lab.claim_trial(edit state, id, hunt_id, sent.console, tx.now, sent.installed)
    Created(views.trial_view(state, id, trial)).respond()
  })
}

data SentResult is Json { outcome: Outcome }

fn report_result(_: Anyone<NoLimit>, request: Request, id: Str, sent: SentResult) -> Response {
  database.write(request, rules.no_caller(), (state, tx) => {
    trial = lab.record_result(edit state, id, sent.outcome, tx.now)
    http.json_of(200, views.trial_view(state, id, trial))
  })
}

data NewExclusion is Json { trial: Text?, console: ConsoleName?, reason: Reason }

fn NewExclusion.target(self) -> Target {
  match (@trial, @console) {
    (some(id), none) => :trial(id)
    (none, some(name)) => :console(name)
    else => fail error.bad_request("Give exactly one of trial and console.")
  }
}

fn exclude(_: Anyone<NoLimit>, request: Request, hunt_id: Str, sent: NewExclusion) -> Response {
  target = sent.target()
  database.write(request, rules.no_caller(), (state, tx) => {
    id = tx.new_id()
    exclusion = lab.exclude(edit state, id, hunt_id, target, sent.reason, tx.now)
    Created(views.exclusion_view(id, exclusion)).respond()
  })
}

fn lift(_: Anyone<NoLimit>, request: Request, id: Str) -> Response {
  database.write(request, rules.no_caller(), (state, tx) => {
    http.json_of(200, views.exclusion_view(id, lab.lift(edit state, id, tx.now)))
  })
}

data ExclusionPage { exclusions: List<views.ExclusionView>, next: Text? }
ExclusionPage is Json { writes_null = true }

fn list_exclusions(_: Anyone, request: Request, hunt_id: Str, query: PageQuery) -> ExclusionPage {
  database.read(request, state => {
    if not state.hunts.has(hunt_id) { fail error.not_found() }
    oldest_first = state.exclusions.all_with_key(it => it.hunt, hunt_id)
    page = oldest_first.page(
      query.from,
      query.limit,
      (id, exclusion) => some(views.exclusion_view(id, exclusion)),
    )
    ExclusionPage { exclusions: page.items, next: page.next }
  })
}

data ConsolePage { consoles: List<views.ConsoleView>, next: Text? }
ConsolePage is Json { writes_null = true }

// A cursor is the page's last name in hex, so that it can go in a URL as it is. As in the other
// lists, one that can't be read gets the first page.
fn list_consoles(_: Anyone, request: Request, hunt_id: Str, query: PageQuery) -> ConsolePage {
  start = codec.from_hex(query.from)?.into_text() else ""
  now = Clock.now()
  database.read(request, state => {
    if not state.hunts.has(hunt_id) { fail error.not_found() }
    names = state.consoles_after(hunt_id, start, query.limit + 1)
    ConsolePage {
      consoles: views.console_views(state, hunt_id, names.first_items(query.limit), now),
      next: if names.size > query.limit { some(codec.hex(names[query.limit - 1])) } else { none },
    }
  })
}
