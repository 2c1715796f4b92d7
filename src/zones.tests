import json
import server/scenarios { anonymous, kill, start }
import ./scenes { add_zone, signed_in, supervisor, technician, with_server }

with scenarios

const north = `{"id":"north","name":"North"}`

test "only a supervisor's token adds a zone" {
  with_server(() => {
    expect anonymous().post("/zones", north).status() == 401
    expect signed_in("nobody").post("/zones", north).status() == 401
    expect technician().post("/zones", north).status() == 403
    expect supervisor().post("/zones", north).status() == 201
  })
}

test "a zone survives a crash, and its id can't be used again" {
  with_server(() => {
    add_zone("north")
    kill()
    start([])
    expect supervisor().post("/zones", north).text_at("error") == "id_taken"
  })
}

test "an id has to be fit for a URL" {
  with_server(() => {
    expect supervisor().post("/zones", `{"id":"a/b","name":"A"}`).status() == 400
    expect supervisor().post("/zones", `{"id":"","name":"A"}`).status() == 400
  })
}

fn post_zone(id: Str, name: Str) -> Int {
  supervisor().post("/zones", json.object().put("id", id).put("name", name).finish()).status()
}

test "an id has up to 64 letters, and a name up to 200 bytes" {
  with_server(() => {
    expect post_zone("a".repeat(64), "A") == 201 and post_zone("a".repeat(65), "A") == 400
    expect post_zone("b", "é".repeat(100)) == 201 and post_zone("c", "é".repeat(101)) == 400
  })
}
