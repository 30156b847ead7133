// Merging by hand, and undoing merges.
import tasks
import server/scenarios
import ./helpers/fleet { enrolled, laptop }
import ./helpers/server { with_server }
import ./helpers/technician { history, listed, merge, technician, undo }

with scenarios

test "an agent resumes the machine that it's merged into, and replaces it after an undo" {
  with_server(() => {
    var a = enrolled("a", laptop("a")), b = enrolled("b", laptop("b"))
    id = merge("b", "a").text_at("id")
    expect b.check_in() == "resume unchanged" and b.machine == "a"
    expect b.check_in() == "keep unchanged" and a.check_in() == "keep unchanged"

    expect undo(id).text_at("undone.technician") == "tess"
    expect b.check_in() == "replace unchanged" and b.machine == "b"
    expect a.check_in() == "keep unchanged" and a.machine == "a"
    expect technician().get("/merges").text_at("items.0.id") == id
  })
}

test "merges can be undone in any order" {
  with_server(() => {
    var a = enrolled("a", laptop("a")), b = enrolled("b", laptop("b"))
    _ = enrolled("c", laptop("c"))
    ids = [merge("a", "b").text_at("id"), merge("b", "c").text_at("id")]
    first = each(0, 1)
    _ = undo(ids[first])
    _ = (a.check_in(), b.check_in())
    expect "{a.machine} {b.machine}" == if first == 0 { "a c" } else { "b b" }
    _ = undo(ids[1 - first])
    _ = (a.check_in(), b.check_in())
    expect a.machine == "a" and b.machine == "b"
  })
}

test "a merge that makes no sense is refused" {
  with_server(() => {
    for name in ["a", "b", "c"] { _ = enrolled(name, laptop(name)) }
    id = merge("b", "a").text_at("id")
    expect merge("a", "a").text_at("error") == "same_machine"
    expect merge("a", "b").text_at("error") == "same_machine"
    expect merge("b", "c").text_at("error") == "already_merged"
    expect merge("c", "x").status() == 404 and merge("x", "c").status() == 404
    expect undo("x").status() == 404

    // Undoing the first merge again mustn't undo a later one.
    expect undo(id).status() == 200 and merge("b", "c").status() == 201
    expect undo(id).text_at("error") == "already_undone"
  })
}

test "when two technicians merge the same machines both ways, only one succeeds" {
  with_server(() => {
    names = ["a", "b"]
    for name in names { _ = enrolled(name, laptop(name)) }
    replies = simulate(only: [], () => tasks.map_index(2, i => merge(names[i], names[1 - i])))
    expect replies.map(reply => reply.status()).sorted() == [201, 409]
  })
}

test "a merge joins two histories in order, and undoing it gives each its check-ins back" {
  with_server(() => {
    var agents = [enrolled("a", laptop("a")), enrolled("b", laptop("b"))]
    for i in [0, 1, 1, 0, 1, 0, 0, 0, 0, 0] { _ = agents[i].check_in() }
    (of_a, of_b) = (history("a"), history("b"))
    expect of_a.size == 8 and of_b.size == 4

    id = merge("b", "a").text_at("id")
    expect listed("/machines/a/check-ins", "record").join("") == "aaaaababbaba"
    expect history("a").sorted() == (of_a + of_b).sorted()

    _ = agents[1].check_in()
    while_merged = history("a")[0]
    _ = undo(id)
    expect history("a") == of_a and history("b") == [while_merged] + of_b
  })
}
