// The routes with which counsel keeps the playbooks.
import error
import json { Json }
import server/http { Created, Reply, Request, Response, Staff }
import server/verbs { Verbs }
import ./access
import ./paging { Paging }
import ./playbook_json { PlaybookJson }
import ./state { database, stored_playbook }

pub fn add_routes(edit router: http.Router<Text>) {
  router.read("GET /playbooks", list)
  router.read("GET /playbooks/:id", show)
  router.write("DELETE /playbooks/:id", delete)
  router.with(http.Options { max_body: 1_000_000 }, group => {
    group.write("POST /playbooks", create)
    group.write("PUT /playbooks/:id", replace_playbook)
  })
}

data Summary is Json { id: Text, name: Text }

data Summaries is Json { playbooks: List<Summary>, next: Text? }

fn list(counsel: Staff<Text>, request: Request, paging: Paging) -> Summaries {
  database.read(request, state => {
    page = state.playbooks.all().page(paging.from, paging.limit, (id, stored) => {
      playbook = try access.read_playbook(counsel, stored)
      Summary { id, name: playbook.name }
    })

    Summaries { playbooks: page.items, next: page.next }
  })
}

fn show(counsel: Staff<Text>, request: Request, id: Str) -> PlaybookJson {
  database.read(request, state => PlaybookJson.of(access.playbook(state, counsel, id)))
}

fn create(counsel: Staff<Text>, request: Request, sent: PlaybookJson) -> Response {
  playbook = sent.to_playbook()
  database.write(request, counsel, (state, tx) => {
    id = tx.new_id()
    state.playbooks.insert(id, stored_playbook(playbook))
    Created(Summary { id, name: playbook.name }).respond()
  })
}

fn replace_playbook(
  counsel: Staff<Text>,
  request: Request,
  id: Str,
  sent: PlaybookJson,
) -> Response {
  playbook = sent.to_playbook()
  database.write(request, counsel, (state, _) => {
    if not state.playbooks.has(id) { fail error.not_found() }
    state.playbooks.put(id, stored_playbook(playbook))
    http.json_of(200, Summary { id, name: playbook.name })
  })
}

fn delete(counsel: Staff<Text>, request: Request, id: Str) -> Response {
  database.write(request, counsel, (state, _) => {
    if not state.playbooks.has(id) { fail error.not_found() }
    state.playbooks.remove(id)
    http.empty(204)
  })
}
