// Entering and keeping playbooks.
import server/scenarios { anonymous }
import ../main { with_server }
import ./desks {
  Desk, Opening, add_playbook, liability_opening, log_in, new_desk, open_negotiation, path_of,
}
import ./playbook_samples { penalty_playbook, plain_playbook }

with scenarios

test "counsel enters a playbook, and a stranger can't" {
  with_server(() => {
    created = log_in("cleo").post("/playbooks", penalty_playbook)
    expect created.status() == 201 and created.text_at("name") == "Supply"
    expect anonymous().post("/playbooks", penalty_playbook).status() == 401
  })
}

test "a playbook that makes no sense is refused, with the field at fault" {
  with_server(() => {
    cleo = log_in("cleo")
    mistakes = [
      (`"risk": 6`, `"risk": 2`, "topics[0].ladder"),
      (`"risk": 6`, `"risk": 6.5`, "topics[0].ladder[2].risk"),
      (`"risk": 2`, `"risk": -2`, "topics[1].ladder[1].risk"),
      (`"Uncapped"`, `" "`, "topics[0].ladder[0].wording"),
      (`"The fees"`, `"Uncapped"`, "topics[0].ladder[2].wording"),
      (`"name": "audit"`, `"name": "Liability "`, "topics[1].name"),
      (`"penalty": 4`, `"penalty": -4`, "combinations[0].penalty"),
      (`"topic": "audit"`, `"topic": "tax"`, "combinations[0].terms[1].topic"),
      (`"topic": "audit"`, `"topic": "liability"`, "combinations[0].terms[1].topic"),
      (`"audit", "rung": 1`, `"audit", "rung": 2`, "combinations[0].terms[1].rung"),
      (`, {"topic": "audit", "rung": 1}`, "", "combinations[0].terms"),
    ]
    for (right, wrong, field) in mistakes {
      reply = cleo.post("/playbooks", penalty_playbook.replace(right, wrong))
      expect reply.status() == 400 and reply.text_at("field") == field
    }

    expect cleo.post("/playbooks", `{"name": "Empty", "topics": []}`).status() == 400
  })
}

test "counsel reads, replaces and deletes a playbook" {
  with_server(() => {
    cleo = log_in("cleo")
    path = "/playbooks/{add_playbook(cleo, penalty_playbook)}"
    shown = cleo.get(path)
    expect shown.text_at("combinations.0.terms.1.topic") == "audit"

    // What's read can be sent back.
    expect cleo.put(path, shown.body.replace("Supply", "Services")).status() == 200
    expect cleo.get("/playbooks").text_at("playbooks.0.name") == "Services"

    expect cleo.delete(path).status() == 204
    expect cleo.get(path).status() == 404 and cleo.put(path, penalty_playbook).status() == 404
  })
}

test "a playbook's replacement applies only to the negotiations that are opened after it" {
  with_server(() => {
    earlier = new_desk()
    _ = earlier.round(liability_opening)
    (cleo, playbook) = (earlier.cleo, earlier.playbook_id())
    replacement = plain_playbook.replace(`200 %", "risk": 3`, `100 %", "risk": 1`)
    expect cleo.put("/playbooks/{playbook}", replacement).status() == 200

    opening = Opening { playbook, reviewer: cleo.get("/people").text_at("people.1.id") }
    later = Desk { ..earlier, path: path_of(open_negotiation(cleo, opening)) }
    _ = later.round(liability_opening)
    for (desk, wording, risk) in [(earlier, "Capped at 200 %", 3), (later, "Capped at 100 %", 1)] {
      next = desk.answer("rejected")
      expect next.text_at("next.offer.wording") == wording
      expect next.int_at("next.package_risk") == risk
    }
  })
}
