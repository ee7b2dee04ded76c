import server/scenarios { anonymous, kill, start }
import ./account { joined, signed_in }
import ./board { Filter }
import ./main { play }
import ./scenes { deciding, refusal, reply_to, subject_id }
import ./replies

with scenarios

test "a question is saved once, even if it's sent again after the server is killed" {
  play(() => {
    ann = joined("ann")
    asking = Server.questions.ask(subject_id(ann, "Focusing"), "Why so blurry?", "")
    same_call = ann.with_header("idempotency-key", "k1")
    id = same_call.send(asking)
    kill()
    start([])
    expect same_call.send(asking) == id
    expect anonymous().send(asking) fails e and e.kind is :signed_out
    expect refusal(ann, Server.questions.ask("nope", "Why?", "")) == "There's no such subject."
    expect ann.send(Server.board.list(Filter {}, "")).questions.size == 1
  })
}

test "only the asker or a steward withdraws a question, and only once" {
  play(() => {
    ann = joined("ann")
    withdrawing = Server.questions.withdraw(scenes.ask(ann))
    expect refusal(joined("bo"), withdrawing).starts_with("Only the asker or a steward")
    signed_in(each("ann", "admin")).send(withdrawing)
    expect refusal(ann, withdrawing) == "This question has been withdrawn."
  })
}

test "only the asker accepts an answer, only an approved one, and only once" {
  play(() => {
    (ann, bo, admin) = (joined("ann"), joined("bo"), signed_in("admin"))
    id = scenes.ask(ann)
    (first, second) = (reply_to(bo, id), reply_to(admin, id))
    accepting = Server.questions.accept(first)
    expect refusal(ann, accepting) == "That reply doesn't have a steward's approval."
    admin.send(deciding(first, :approved))
    admin.send(deciding(second, :approved))
    expect refusal(bo, accepting) == "Only the asker can accept an answer."
    expect refusal(admin, accepting) == "Only the asker can accept an answer."

    ann.send(accepting)
    closed = "This question has already been answered."
    expect refusal(ann, Server.questions.accept(second)) == closed
    expect refusal(ann, Server.questions.withdraw(id)) == closed
    expect refusal(bo, Server.replies.send(id, "Also")) == closed
  })
}
