import error
import ./samples { playbook_of }

test "a topic is found whatever its case" {
  names = TopicNames(playbook_of([[0], [0]]).topics)
  expect names.index_of(" TOPIC 1", "topic") == 1
  expect names.index_of("topic 2", "topic") fails error.Error { status: 400, .. }
}
