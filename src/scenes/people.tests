// Adding and disabling people, and their passwords.
import tasks
import server/scenarios { anonymous }
import ../main { with_server }
import ./desks { add_person, log_in, new_reviewer }
import ./playbook_samples { penalty_playbook }

with scenarios

test "a reviewer can't add people or touch playbooks, and loses access when disabled" {
  with_server(() => {
    cleo = log_in("cleo")
    id = add_person(cleo, "ann", "reviewer")
    ann = log_in("ann")
    accomplice = `{"name": "eve", "password": "eve password", "role": "counsel"}`
    expect ann.post("/people", accomplice).status() == 403
    expect ann.post("/playbooks", penalty_playbook).status() == 403
    expect ann.get("/playbooks").status() == 403
    expect cleo.get("/people").text_at("people.1.role") == "reviewer"

    expect cleo.delete("/people/{id}").status() == 204
    expect ann.get("/playbooks").status() == 401
    expect cleo.delete("/people/nobody").status() == 404
  })
}

test "a new password ends the old sessions" {
  with_server(() => {
    ann = new_reviewer(log_in("cleo"), "ann")
    change = `{"password": "ann password", "new_password": "something only I know"}`
    expect ann.post("/password", change).status() == 200
    expect ann.post("/logout", "").status() == 401
    login = `{"name": "ann", "password": "something only I know"}`
    expect anonymous().post("/login", login).status() == 200
  })
}

test "one counsel is left, even if two disable each other at once" {
  with_server(() => {
    cleo = log_in("cleo")
    ids = [add_person(cleo, "dev", "counsel"), cleo.get("/people").text_at("people.0.id")]
    counsel = [cleo, log_in("dev")]
    expect cleo.delete("/people/{ids[1]}").status() == 409

    _ = simulate(only: [], () => tasks.map_index(2, i => counsel[i].delete("/people/{ids[i]}")))
    expect counsel.count(one => one.get("/people").status() == 200) == 1
  })
}
