import server/scenarios { anonymous }
import ./school { log_in, with_server }

with scenarios

test "it takes a login to add a pupil" {
  with_server(() => {
    pupil = `{"name":"Pip","born":"2020-03-02"}`
    expect anonymous().post("/pupils", pupil).status() == 401
    expect log_in("cora").post("/pupils", pupil).text_at("born") == "2020-03-02"
  })
}
