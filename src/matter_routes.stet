// The routes that open negotiations and show them.
import json { Json }
import server/http { Created, Reply, Request, Response, SignedIn, Staff }
import server/page as html_page
import server/verbs { Verbs }
import ./access
import ./briefing { Briefing }
import ./history { Assignment, Entry, Event }
import ./matter { Matter, Status }
import ./negotiation { Negotiation, Pace }
import ./paging { PageSize, Paging }
import ./playbook { Name, Points }
import ./refusals
import ./sheet { Sheet }
import ./sheet_page
import ./state { database }
import ./turns

pub fn add_routes(edit router: http.Router<Text>) {
  router.write("POST /negotiations", open)
  router.read("GET /negotiations", list)
  router.read("GET /negotiations/:id", show)
  router.read("GET /negotiations/:id/history", show_history)
  router.read("GET /negotiations/:id/sheet", show_sheet)
  router.read("GET /negotiations/:id/sheet.html", print_sheet)
}

// `playbook` and `reviewer` are ids.
data Opening is Json {
  supplier: Name,
  playbook: Text,
  reviewer: Text,
  allowance: Points,
  pace: Pace = :clause,
}

// The negotiation gets its own copy of the playbook, so later edits can't rescore what's been
// offered.
fn open(counsel: Staff<Text>, request: Request, sent: Opening) -> Response {
  database.write(request, counsel, (state, tx) => {
    playbook = access.playbook(state, counsel, sent.playbook)
    reviewer = access.active_person(tx, sent.reviewer)
    deal = Negotiation(playbook, sent.allowance, sent.pace) catch refusal {
      fail refusals.to_error(refusal, playbook.topics)
    }

    matter = Matter {
      supplier: sent.supplier,
      reviewer_id: reviewer.id,
      reviewer_name: reviewer.name,
      deal,
    }

    id = tx.new_id()
    if state.matters.has(id) { panic("a new id is never in use") }
    event = Event.opened(Assignment { reviewer: reviewer.name, allowance: sent.allowance })
    turns.save(edit state, tx, id, matter, event)
    Created(Briefing.of(id, matter)).respond()
  })
}

data Wanted is http.Query { status: Status? = none, from: Text = "", limit: PageSize = 50 }

data Summary is Json { id: Text, supplier: Text, reviewer: Text, status: Status }
data Summaries is Json { negotiations: List<Summary>, next: Text? }

fn list(caller: SignedIn<Text>, request: Request, wanted: Wanted) -> Summaries {
  database.read(request, state => {
    key = access.list_for(caller, wanted.status)
    rows = state.matters.all_with_key(it => it.lists, key)
    page = rows.page(wanted.from, wanted.limit, (id, stored) => {
      matter = try access.read_matter(caller, stored)
      Summary {
        id,
        supplier: matter.supplier,
        reviewer: matter.reviewer_name,
        status: matter.status(),
      }
    })

    Summaries { negotiations: page.items, next: page.next }
  })
}

fn show(caller: SignedIn<Text>, request: Request, id: Str) -> Briefing {
  database.read(request, state => Briefing.of(id, access.matter(state, caller, id)))
}

data History is Json { turns: List<Entry>, next: Text? }

fn show_history(caller: SignedIn<Text>, request: Request, id: Str, paging: Paging) -> History {
  database.read(request, state => {
    page = access.history(state, caller, id, paging)
    History { turns: page.items, next: page.next }
  })
}

fn show_sheet(caller: SignedIn<Text>, request: Request, id: Str) -> Sheet {
  database.read(request, state => Sheet.of(id, access.matter(state, caller, id)))
}

fn print_sheet(caller: SignedIn<Text>, request: Request, id: Str) -> Response {
  html_page.html(200, sheet_page.render(show_sheet(caller, request, id)))
}
