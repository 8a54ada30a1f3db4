// The routes with which counsel keeps the playbooks.
import json { Json }
import server/http { Created, Reply, Request, Response, Staff }
import server/verbs { Verbs }
import ./playbook_json { PlaybookJson }
import ./state { database, stored_playbook }

pub fn add_routes(edit router: http.Router<Text>) {
  router.with(http.Options { max_body: 1_000_000 }, group => {
    group.write("POST /playbooks", create)
  })
}

data Summary is Json { id: Text, name: Text }

fn create(counsel: Staff<Text>, request: Request, sent: PlaybookJson) -> Response {
  playbook = sent.to_playbook()
  database.write(request, counsel, (state, tx) => {
    id = tx.new_id()
    state.playbooks.insert(id, stored_playbook(playbook))
    Created(Summary { id, name: playbook.name }).respond()
  })
}
