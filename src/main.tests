// These tests run the real server on a simulated network, disk and clock, from 2027-03-01.
import server/scenarios { TestClient, anonymous, as_user }

fn with_server(scene: fn()) {
  scenarios.run(
    main,
    settings: ["COORDINATOR_NAME=cora", "COORDINATOR_PASSWORD=cora password"],
    scene,
  )
}

fn log_in(name: Str) -> TestClient {
  as_user(name)
    .with_login(anonymous().post("/login", "name={name}&password={name}+password", :form))
}

test "it takes a login to add a pupil" with scenarios {
  with_server(() => {
    pupil = `{"name":"Pip","born":"2020-03-02"}`
    expect anonymous().post("/pupils", pupil).status() == 401
    expect log_in("cora").post("/pupils", pupil).text_at("born") == "2020-03-02"
  })
}
