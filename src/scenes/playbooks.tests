// Entering and keeping playbooks.
import server/scenarios { anonymous }
import ../main { with_server }
import ./desks { add_playbook, log_in }
import ./playbook_samples { penalty_playbook }

with scenarios

test "counsel enters a playbook, and a stranger can't" {
  with_server(() => {
    created = log_in("cleo").post("/playbooks", penalty_playbook)
    expect created.status() == 201 and created.text_at("name") == "Supply"
    expect anonymous().post("/playbooks", penalty_playbook).status() == 401
  })
}

test "a playbook that makes no sense is refused, with the field at fault" {
  with_server(() => {
    cleo = log_in("cleo")
    mistakes = [
      (`"risk": 6`, `"risk": 2`, "topics[0].ladder"),
      (`"risk": 6`, `"risk": 6.5`, "topics[0].ladder[2].risk"),
      (`"risk": 2`, `"risk": -2`, "topics[1].ladder[1].risk"),
      (`"Uncapped"`, `" "`, "topics[0].ladder[0].wording"),
      (`"The fees"`, `"Uncapped"`, "topics[0].ladder[2].wording"),
      (`"name": "audit"`, `"name": "Liability "`, "topics[1].name"),
      (`"penalty": 4`, `"penalty": -4`, "combinations[0].penalty"),
      (`"topic": "audit"`, `"topic": "tax"`, "combinations[0].terms[1].topic"),
      (`"topic": "audit"`, `"topic": "liability"`, "combinations[0].terms[1].topic"),
      (`"audit", "rung": 1`, `"audit", "rung": 2`, "combinations[0].terms[1].rung"),
      (`, {"topic": "audit", "rung": 1}`, "", "combinations[0].terms"),
    ]
    for (right, wrong, field) in mistakes {
      reply = cleo.post("/playbooks", penalty_playbook.replace(right, wrong))
      expect reply.status() == 400 and reply.text_at("field") == field
    }

    expect cleo.post("/playbooks", `{"name": "Empty", "topics": []}`).status() == 400
  })
}

test "counsel reads, replaces and deletes a playbook" {
  with_server(() => {
    cleo = log_in("cleo")
    path = "/playbooks/{add_playbook(cleo, penalty_playbook)}"
    shown = cleo.get(path)
    expect shown.text_at("combinations.0.terms.1.topic") == "audit"

    // What's read can be sent back.
    expect cleo.put(path, shown.body.replace("Supply", "Services")).status() == 200
    expect cleo.get("/playbooks").text_at("playbooks.0.name") == "Services"

    expect cleo.delete(path).status() == 204
    expect cleo.get(path).status() == 404 and cleo.put(path, penalty_playbook).status() == 404
  })
}
